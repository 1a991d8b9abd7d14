// What an academy publishes. `reader` makes one from its text.

pub type ClassId = index of Rulebook.classes
pub type StemId = index of Rulebook.stems

// A class says which affixes fit. One that doesn't stand alone needs an affix to become a word.
pub data Class { name: Text, stands_alone: Bool }

pub data Stem { text: Text, class: ClassId }

pub data Rulebook { classes: List<Class> = [], stems: List<Stem> = [] }
