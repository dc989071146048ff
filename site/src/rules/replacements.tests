import ./helpers { mounts }

expect read_line("hall 7: g-oa-t b-ea-r")
  == (Collection { wing: :hall, number: 7 }, mounts("g-oa-t b-ea-r"))

expect read_line("attic 7: g-oa-t") is none and read_line("hall 501: g-oa-t") is none
expect read_line("hall 7: g-oa-t bear") is none and read_line("hall 7") is none
