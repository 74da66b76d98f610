earthquake,city,intensity,onset
san-marcos,Acapulco,7.4,2026-03-01T12:00:10Z
san-marcos,Chilpancingo,6.2,2026-03-01T12:00:24Z
san-marcos,Ciudad de México,5.5,2026-03-01T12:01:22Z
san-marcos,Cuernavaca,5.2,2026-03-01T12:01:07Z
san-marcos,Oaxaca,3.4,
san-marcos,Puebla,4.1,
copala,Acapulco,5.4,2026-03-01T12:00:47Z
copala,Chilpancingo,5.1,2026-03-01T12:00:51Z
copala,Ciudad de México,3.8,
copala,Oaxaca,5,2026-03-01T12:01:16Z
copala,Puebla,3.5,
