school,cart,date,lesson1,lesson2,lesson3,lesson4,lesson5,lesson6,lesson7
Elm Street,3,2027-01-06,Reading,Reading,Reading,Reading,Reading,Reading,Reading
Elm Street,3,2027-01-07,Reading,Reading,Reading,Reading,Reading,Reading,Reading
