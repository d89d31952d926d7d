import ./entry { Entry }

pub fn put(key: Str, value: Str) -> Entry { Entry { key: copy key.bytes, value: copy value.bytes } }

pub fn deletion(key: Str) -> Entry { Entry { key: copy key.bytes, value: none } }
