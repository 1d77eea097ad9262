street,seconds
Bağdat Caddesi,0
Rıhtım Caddesi,5
