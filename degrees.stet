// Builds graphs in which each node has a requested number of links, explains impossible requests,
// and rewires graphs without changing those numbers.

pub module
