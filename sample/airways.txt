# Made-up airways. Not for navigation.
# AIRWAY  FROM      TO        DIRECTION  LOWEST  HIGHEST
L9        ALPHA.EG  BRAVO.EG  both       5000FT  FL460
L9        BRAVO.EG  CHARL.EG  oneway     FL100   FL280
L9        CHARL.EG  DELTA.LF  both       FL080   FL460
L9        DELTA.LF  ECHO.LF   both       5000FT  FL460

UN5       CHARL.EG  FOXTR.EH  both       FL250   FL460
UN5       FOXTR.EH  GOLF.ED   oneway     FL250   FL460
