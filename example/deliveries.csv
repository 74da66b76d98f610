alert,revision,city,delivered
A,1,Acapulco,2026-03-01T12:00:07.2Z
A,2,Acapulco,2026-03-01T12:00:12.1Z
A,2,Chilpancingo,2026-03-01T12:00:21.5Z
A,2,Ciudad de México,2026-03-01T12:00:13Z
A,2,Puebla,2026-03-01T12:00:13.4Z
A,2,Toluca,2026-03-01T12:00:14Z
B,1,Acapulco,2026-03-01T12:00:20.3Z
B,1,Chilpancingo,2026-03-01T12:00:21Z
C,1,Toluca,2026-03-09T03:15:10Z
