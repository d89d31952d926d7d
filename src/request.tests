test parse {
  "put k two  words "        => :write(View { key: "k", value: some("two  words ") })
  "put k "                   => :write(View { key: "k", value: some("") })
  "delete k"                 => :write(View { key: "k", value: none })
  "get k"                    => :get("k")
  "merge"                    => :merge(false)
  "merge all"                => :merge(true)
  "merge  all"               => none
  "merge all "               => none
  "merge "                   => none
  "merge now"                => none
  "merged"                   => none
  "cap 16"                   => :cap(16)
  "cap 1073741824"           => :cap(1_073_741_824)
  "cap 15"                   => :cap(none)
  "cap 1073741825"           => :cap(none)
  "cap 99999999999999999999" => :cap(none)
  "cap -16"                  => :cap(none)
  "cap 16 "                  => :cap(none)
  "cap many"                 => :cap(none)
  "cap"                      => none
  "put k"                    => none
  "put  v"                   => none
  "put k\tv w"               => none
  "put k a\rb"               => none
  "delete k v"               => none
  "get"                      => none
  "scan k"                   => none
}
