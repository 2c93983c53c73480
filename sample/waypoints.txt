# Made-up waypoints. Not for navigation.
# NAME.REGION  LATITUDE  LONGITUDE
ALPHA.EG       51.5      -2.0
BRAVO.EG       51.5      -0.5
CHARL.EG       51.0       1.0
DELTA.LF       50.0       2.0
ECHO.LF        49.0       2.5
FOXTR.EH       52.0       4.0
GOLF.ED        51.5       7.0

# These names are shared.
DELTA.EG       52.0      -1.0
HOTEL.EH       53.0       4.0
HOTEL.EB       51.0       4.0
