alert,revision,city,intensity
A,1,Acapulco,6.1
A,1,Chilpancingo,4.2
A,1,Ciudad de México,3.6
A,2,Acapulco,7.2
A,2,Chilpancingo,6
A,2,Ciudad de México,5.3
A,2,Cuernavaca,5.1
A,2,Oaxaca,4.1
A,2,Puebla,4.6
A,2,Toluca,4.7
B,1,Acapulco,5.2
B,1,Chilpancingo,4.8
B,1,Oaxaca,4.3
C,1,Toluca,4.6
