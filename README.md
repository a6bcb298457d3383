# seqpool
Packs many short constant sequences into one array, by letting them contain and overlap one another.
