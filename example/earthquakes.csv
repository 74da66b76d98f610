earthquake,origin,latitude,longitude
san-marcos,2026-03-01T12:00:00Z,16.80,-99.60
copala,2026-03-01T12:00:12Z,16.55,-98.75
