# The official spelling of Velmish, an invented language.

class noun plural verb adjective name particle inflected
bound root participle-base

stems noun       bok brod dal fisk hus kat lun mor sköl sten tal vind
stems noun       rosa vela fjäll lampa land ljus natt tåg eld husbok
stems noun       photo qvarn thee
stems noun       mus gås öga mjölk
stems verb       lese mala sine skrive tale vandre sjunge
stems adjective  blid gron klar mild stor ärlig
stems name       Velmia Orlin
stems particle   da en i och på i'morgon
stems root       bryll

# An affix takes the first of its forms that fits.
suffix plural noun -> plural
  form add or drop a
  form add er

suffix definite noun -> inflected
  form add n after [aeiouyåäö]
  form add en

suffix definite-plural plural -> inflected
  form add en after ss
  form add ne

suffix genitive name -> inflected
  form add s

suffix present verb -> inflected
  form add r

suffix past verb -> inflected
  form add te drop e after [ln]e
  form add de

suffix command verb -> inflected
  form drop e

suffix agent verb -> noun
  form add are drop e
  form add re

suffix quality adjective -> noun
  form add het

suffix comparative adjective -> inflected
  form add ere

suffix event root -> noun
  form add up

prefix negative adjective -> adjective
  form add un before [aeiouyåäö]
  form add u

prefix again verb -> verb
  form add om

# The ancient ur- swallows an r.
prefix ancient noun -> noun
  form add ur drop r
  form add ur

# A participle is ge-...-t. The class between the two is bound, so neither comes without the other.
prefix participle-start verb -> participle-base
  form add ge

suffix participle-end participle-base -> adjective
  form add t

# Compounds. What a link gives can take suffixes, and further links.
link noun-noun noun + noun -> noun
  form add e drop a
  form add s after [^aeiouyåäös]d
  form add s after het
  form add - after [aeiouyåäö] before [aeiouyåäö]
  form drop l after ll before l
  form drop t after tt before t
  form

link adjective-noun adjective + noun -> noun
  form

link verb-noun verb + noun -> noun
  form

# These stems have forms of their own with a suffix. Milk has no plural at all.
irregular noun mus plural möss
irregular noun gås plural gäss
irregular noun öga plural ögon ögor
irregular noun mjölk plural
irregular verb sjunge past sjöng
irregular verb sjunge participle-end sjungen

# The rules build these, but the academy rejects them.
forbid ustor fisker morhus kvernkvern

# Writers mix these up, so a correction that swaps one for another ranks higher.
similar a ä å
similar o ö å
similar e ä
similar d t

# All of the above is the spelling of the first dictionary. Each reform changes what's before it.
reform 1952
respell noun qvarn kvarn
respell noun thee teh
replace paa på

revise definite-plural
  form add en after ss
  form add na

reform 2011
respell noun kvarn kvern
respell noun photo foto
stems noun data

# One verb is now regular, and one noun has lost its second plural.
regular verb sjunge past
irregular noun öga plural ögon

# This one compound gains an s.
stems noun dalsmor
replace dalmor dalsmor

# Three like consonants are now all written.
revise noun-noun
  form add e drop a
  form add s after [^aeiouyåäös]d
  form add s after het
  form add - after [aeiouyåäö] before [aeiouyåäö]
  form
