# The official spelling of Velmish, an invented language.

class noun verb adjective name particle
bound root

stems noun       bok brod dal fisk hus kat lun mor sköl sten tal vind
stems noun       rosa vela fjäll lampa land ljus natt tåg
stems verb       lese mala sine skrive tale vandre
stems adjective  blid gron klar mild stor ärlig
stems name       Velmia Orlin
stems particle   da en i och på
stems root       bryll
