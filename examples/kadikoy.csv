street,00:00,00:15,00:30,00:45,01:00,01:15,01:30,01:45,02:00,02:15,02:30,02:45,03:00,03:15,03:30,03:45,04:00,04:15,04:30,04:45,05:00,05:15,05:30,05:45,06:00,06:15,06:30,06:45,07:00,07:15,07:30,07:45,08:00,08:15,08:30,08:45,09:00,09:15,09:30,09:45,10:00,10:15,10:30,10:45,11:00,11:15,11:30,11:45,12:00,12:15,12:30,12:45,13:00,13:15,13:30,13:45,14:00,14:15,14:30,14:45,15:00,15:15,15:30,15:45,16:00,16:15,16:30,16:45,17:00,17:15,17:30,17:45,18:00,18:15,18:30,18:45,19:00,19:15,19:30,19:45,20:00,20:15,20:30,20:45,21:00,21:15,21:30,21:45,22:00,22:15,22:30,22:45,23:00,23:15,23:30,23:45
Bağdat Caddesi,408,408,409,408,407,409,413,412,412,408,410,409,408,408,408,413,412,412,412,408,409,411,413,415,419,422,439,463,497,544,604,665,727,767,779,763,727,668,607,548,497,461,439,424,415,412,413,408,407,411,409,410,410,409,413,409,411,411,416,418,425,438,451,474,507,541,588,644,707,766,818,862,890,902,889,865,822,768,707,649,588,542,507,476,451,439,426,421,414,411,411,408,410,413,409,407
Söğütlüçeşme Caddesi,147,148,152,149,149,148,153,150,148,147,147,148,151,148,147,150,148,153,148,150,152,150,153,151,151,155,158,169,180,202,223,244,262,278,283,278,263,246,219,197,185,169,163,155,155,152,152,152,150,148,148,152,152,153,149,151,152,152,154,153,157,161,164,176,187,196,219,239,259,277,302,314,329,331,324,314,301,280,260,239,215,196,187,170,167,157,158,155,154,151,153,148,151,149,152,152
Rıhtım Caddesi,120,120,117,117,121,120,122,121,118,119,122,120,117,122,122,118,120,119,122,119,118,120,123,118,120,125,131,135,145,162,179,193,214,222,227,226,212,197,175,162,144,133,128,123,122,123,122,117,119,120,120,121,120,117,119,122,120,122,124,123,126,128,131,141,147,161,172,191,208,225,239,251,263,263,262,251,237,222,208,187,175,158,148,138,133,125,124,125,120,122,119,119,117,117,123,122
Bahariye Caddesi,142,142,143,138,141,140,140,143,142,143,138,141,141,141,141,142,139,143,139,141,142,141,139,138,139,141,143,143,140,140,142,139,140,139,140,143,145,147,147,153,154,155,158,168,172,177,180,182,185,190,192,198,198,197,192,190,187,186,177,176,171,165,164,156,154,149,147,146,148,148,150,159,160,171,178,187,197,209,219,226,232,238,239,237,232,223,218,206,193,184,178,166,160,156,152,146
Moda Caddesi,189,190,187,192,187,193,188,188,192,192,188,190,190,191,188,192,193,191,193,193,189,192,192,191,188,191,193,189,191,193,191,188,192,191,195,195,195,200,201,203,210,215,220,226,231,238,244,249,258,259,261,267,266,266,264,258,253,247,245,239,231,222,221,215,209,202,205,203,203,201,208,209,219,226,239,255,268,282,292,305,316,318,322,324,316,308,292,281,268,253,239,226,215,212,207,198
Kadife Sokak,47,44,46,47,44,46,44,45,42,44,44,47,43,47,43,48,43,43,43,48,46,47,45,43,44,45,48,43,44,47,43,48,44,46,47,48,44,49,46,50,46,52,50,51,52,55,57,62,61,61,65,61,61,66,65,63,63,56,60,57,56,55,49,49,47,49,48,48,47,50,51,52,49,52,55,58,63,65,70,71,74,77,79,74,74,75,68,63,61,62,58,57,52,47,47,49
Güneşlibahçe Sokak,69,68,69,70,69,70,68,67,72,71,70,68,69,70,72,70,73,70,68,71,71,71,71,67,70,72,68,67,68,69,70,69,71,69,70,73,72,76,77,74,closed,closed,closed,closed,closed,closed,closed,closed,closed,closed,closed,closed,closed,closed,closed,closed,closed,closed,closed,closed,closed,closed,closed,closed,closed,closed,closed,closed,closed,closed,closed,closed,80,84,85,93,100,105,106,112,114,118,121,117,118,115,110,101,100,95,91,81,77,76,75,73
Kuşdili Caddesi,128,131,131,131,130,130,131,127,130,128,128,132,129,129,129,131,128,131,127,133,128,132,131,130,131,134,141,147,158,172,192,210,230,243,247,243,230,210,194,174,159,149,139,134,131,130,129,129,128,130,129,129,131,129,132,132,129,133,130,130,138,135,140,152,157,173,188,203,222,245,259,272,282,287,282,271,262,240,221,202,190,172,161,151,900,1500,2400,134,129,130,132,131,130,133,130,131
