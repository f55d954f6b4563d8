// A hash table whose entries never move, so that other structures can refer to them by very small
// handles.

pub module

import ./parts/hashing

pub trait Hashed = hashing.Hashed
pub type Hasher = hashing.Hasher
