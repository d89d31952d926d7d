import ./helpers { deletion, put }

test parse {
  "put k two  words " => :write(put("k", "two  words "))
  "put k "            => :write(put("k", ""))
  "delete k"          => :write(deletion("k"))
  "get k"             => :get(['k'])
  "put k"             => none
  "put  v"            => none
  "put k\tv w"        => none
  "put k a\rb"        => none
  "delete k v"        => none
  "get"               => none
  "scan k"            => none
}
