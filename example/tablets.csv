tablet,school,cart,model,watt_hours
Zed,Elm Street,3,Wren 7,20
