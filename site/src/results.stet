// How the saved schemes did on the sealed records. This is a file of its own so that package.stet
// can say who may read it, and so that archive.stet, which every view reads, can't.
import ./archive

pub live trials = archive.history.trials(archive.logbook)
