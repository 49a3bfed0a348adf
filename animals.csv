owner,phone,tag,species,sex,color,markings
Ana Ruiz,555-0101,417,cattle,cow,red,"white face, horns"
Ana Ruiz,555-0101,411,cattle,heifer,dark red,white face
Ana Ruiz,555-0101,yellow 426; metal 93VAB2260,cattle,steer,black,"polled, brand"
Ben Okafor,555-0102,2477,cattle,cow,brown,polled
Ben Okafor,555-0102,2503,cattle,bull,black and white,belt
Cho Farm,555-0103,CA12-0038,sheep,ewe,cream,"black face, docked tail"
Cho Farm,555-0103,CA12-0088,sheep,wether,white,docked tail
Dee Walker,555-0104,52,goat,doe,tan,"wattles, disbudded"
Dee Walker,555-0104,none,goat,buck,black,"horns, beard"
Eli Stone,555-0105,,goat,,chocolate,"blue collar, limps"
Flo Tran,555-0106,green 426,cattle,steer,black,"polled, brand"
