feedplan‚Ùp®ËƒA_¯™¶`¢ÊOy ;âd„›CÍßÙ»üH2027-W09FGrowerGNordvikBP1`È„›CÍßÙ»üH2027-W09FGrowerGNordvikEP1â€‹``aMimport 2 rowsDÏ­¥