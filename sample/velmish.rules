# The official spelling of Velmish, an invented language.

class noun plural verb adjective name particle inflected
bound root

stems noun       bok brod dal fisk hus kat lun mor sköl sten tal vind
stems noun       rosa vela fjäll lampa land ljus natt tåg
stems verb       lese mala sine skrive tale vandre
stems adjective  blid gron klar mild stor ärlig
stems name       Velmia Orlin
stems particle   da en i och på
stems root       bryll

# An affix takes the first of its forms that fits.
suffix plural noun -> plural
  form add or drop a
  form add er

suffix definite noun -> inflected
  form add n after [aeiouyåäö]
  form add en

suffix definite-plural plural -> inflected
  form add na

suffix genitive name -> inflected
  form add s

suffix present verb -> inflected
  form add r

suffix past verb -> inflected
  form add te drop e after [ln]e
  form add de

suffix command verb -> inflected
  form drop e

suffix agent verb -> noun
  form add are drop e
  form add re

suffix quality adjective -> noun
  form add het

suffix comparative adjective -> inflected
  form add ere

suffix event root -> noun
  form add up
