// Places each shared item at the lowest node of a tree that serves all its users.

pub module
