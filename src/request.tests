test parse {
  "put k two  words " => :write(View { key: "k", value: some("two  words ") })
  "put k "            => :write(View { key: "k", value: some("") })
  "delete k"          => :write(View { key: "k", value: none })
  "get k"             => :get("k")
  "merge"             => :merge(false)
  "merge all"         => :merge(true)
  "merge  all"        => none
  "merge all "        => none
  "merge "            => none
  "merge now"         => none
  "merged"            => none
  "put k"             => none
  "put  v"            => none
  "put k\tv w"        => none
  "put k a\rb"        => none
  "delete k v"        => none
  "get"               => none
  "scan k"            => none
}
