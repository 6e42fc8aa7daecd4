// If one of these fails, players' marks would land on another tower. Mend the change, not the pin.
import ../rules/address { Address, Street }
import ../rules/samples { first_tower }
import ./generator { build }

test "1 Lantern Lane is always the same tower" { expect build(Address {}) == first_tower() }

test "the first towers of the other streets are always the same" {
  expect picture(build(Address { street: :vesper })) == [
    "AAAA ABBC DEEC DFEE GFFF GGGG",
    "..dd .##L .ddL .#.d ##LL LL##",
    "#### #LLd #.dd LL.. .#LL ..dd",
    ".ddd ...# .##L dL## dLLL ....",
  ]
  expect picture(build(Address { street: :gloaming })) == [
    "ABBBB AABCC DCCCE DDEEE FFGGG HFFGG HHHII",
    ".##LL ..#.. d..dL dd### d.#LL LddLL LLL##",
    "dL### ddLd. dd... ..ddd LLLL# #LL## ####L",
    "#.dd. LLdLL .###. ddddd LL... dL#.. ddd..",
    "Ld... ##dLL LLL## LLLLL ..... #dd.. LLL..",
  ]
  expect picture(build(Address { street: :nocturne })) == [
    "AAAABC DDDABC DDEFFF GEEHFF GGHHHH IIIJJJ KIIJLL KMMMLL",
    "##LL.# ###LdL LLL... LLL... LLdddd LLL### ###Ldd LLLLdd",
    "####LL dddLLL dd#### LL#### LLL### LLLLLL dLLL.. ddd...",
    "###Ldd LLL#.. ###ddd dLLddd ...... ##Lddd dLLdLL ..dd##",
    "dddddd ###ddd LLLddd ####.. LLL### dddddd Ldd... #.....",
  ]
}

// A small change to the solver may move only a few towers, so slow/every_tower.stet pins them all.
test "the first four rows of each street, and some far along it, are always the same towers" {
  set_time_limit(120s)
  (street, pinned) = each(
    (Street.lantern, "087a795d6867ec28"),
    (Street.vesper, "0f0521f387b0253c"),
    (Street.gloaming, "7001239a2c8953ba"),
    (Street.nocturne, "f5b3d47915e1c594"),
    (Street.owl, "ea735b8b620d5a21"),
  )
  numbers = List.filled_by(32, it => it + 1) + [100, 1000, 5000, 9999]
  expect fingerprint(numbers.map(number => picture(build(Address { street, number })))) == pinned
}
