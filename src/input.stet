// A file that's named on the command line, which is an address book or a file of decisions.
import ./damage { Damage }

// The contents come first, so that what a file is called can't settle a tie between cards.
pub data Input { contents: List<u8>, file: Text }

Input is Ordered

pub data BadInput { file: Text, damage: Damage }
