// Mistakes on the command line that only show once the study has been read.

// An option names something that the study lacks, or has a value that can't be used.
pub data BadOption { message: Text }
