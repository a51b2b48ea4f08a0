// What a build knows about one of its listed tests.

pub data Entry {}
