city,population
Acapulco,780000
Chilpancingo,283000
Ciudad de México,9210000
Cuernavaca,378000
Oaxaca,271000
Puebla,1692000
Toluca,911000
