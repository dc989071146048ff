// Saves for the tests to open. They're written out, and not made by the program, since players
// still have saves like these whatever the program writes now.

// A win in the first collection, with one hint, as the first version of the page saved it.
pub const first_version_win = `{"entries":[{"collection":{"wing":"cabinet","number":1},"progress":`
  + `{"swaps":[{"role":"head","from":0,"to":2},{"role":"middle","from":1,"to":2},`
  + `{"role":"tail","from":0,"to":1}],"hints":[1]}}],"restored":[{"wing":"cabinet","number":1}],`
  + `"creatures":[{"mount":{"head":"d","middle":"u","tail":"ck"},`
  + `"skull":"horned","frame":"shelled","tail":"plume"}]}`

// One swap and one hint in the first collection, as they were saved before there were marks.
pub const before_marks = `{"entries":[{"collection":{"wing":"cabinet","number":1},"progress":`
  + `{"swaps":[{"role":"middle","from":1,"to":2}],"hints":[0]}}],"restored":[],"creatures":[]}`

// Two swaps and a hint in Gallery 161, as they were saved before its puzzle was replaced.
pub const played_in_old_puzzle = `{"entries":[{"collection":{"wing":"gallery","number":161},`
  + `"progress":{"swaps":[{"role":"middle","from":2,"to":0},{"role":"tail","from":2,"to":3}],`
  + `"hints":[0]}}],"restored":[],"creatures":[]}`

// A win in Vaults 247, as it was saved before its puzzle was replaced.
pub const won_in_old_puzzle = `{"entries":[{"collection":{"wing":"vaults","number":247},"progress":`
  + `{"swaps":[{"role":"middle","from":0,"to":1},{"role":"tail","from":0,"to":1},`
  + `{"role":"middle","from":1,"to":3},{"role":"tail","from":1,"to":3},`
  + `{"role":"middle","from":2,"to":3}],"hints":[]}}],"restored":[{"wing":"vaults","number":247}],`
  + `"creatures":[{"mount":{"head":"je","middle":"ll","tail":"y"},`
  + `"skull":"beaked","frame":"shelled","tail":"spiked"},`
  + `{"mount":{"head":"bu","middle":"ck","tail":"et"},`
  + `"skull":"horned","frame":"runner","tail":"spade"},`
  + `{"mount":{"head":"ca","middle":"st","tail":"le"},`
  + `"skull":"antlered","frame":"sailed","tail":"fluke"},`
  + `{"mount":{"head":"po","middle":"tt","tail":"er"},`
  + `"skull":"lofty","frame":"plated","tail":"curl"}]}`

// One swap in the first collection, with a seal and a creature from elsewhere.
pub const one_swap = `{"entries":[{"collection":{"wing":"cabinet","number":1},"progress":{"swaps":[`
  + `{"role":"middle","from":1,"to":2}],"hints":[]}}],"restored":[{"wing":"hall","number":7}],`
  + `"creatures":[{"mount":{"head":"d","middle":"u","tail":"ck"},`
  + `"skull":"horned","frame":"shelled","tail":"plume"}]}`

// The second swap is with a plinth that isn't there, and all that can be left out is.
pub const impossible_swap = `{"entries": [{"collection": {"wing": "cabinet", "number": 1}, `
  + `"progress": {"swaps": [{"role": "head", "from": 0, "to": 2}, `
  + `{"role": "head", "from": 0, "to": 9}]}}]}`

// There's no Cabinet 501.
pub const damaged = `{"entries":[],"restored":[{"wing":"cabinet","number":501}],"creatures":[]}`

pub const cut_short = `{"entries": 7`

// Every room of the Cabinet is restored but the first.
pub fn cabinet_all_but_done() -> Text {
  rooms = List.filled_by(499, i => `{"wing":"cabinet","number":` + "{i + 2}" + `}`)
  `{"entries":[],"restored":[` + rooms.join(",") + `],"creatures":[]}`
}
