// Files that earlier builds wrote, byte for byte. Each has to stay readable.
import codec

fn from_hex(lines: [Text]) -> List<u8> { codec.from_hex(lines.join("")) else panic("it's hex") }

// What the first version wrote for `record A1 500 20` and `correct A1 501 21`.
pub const first_version_log: List<u8> = from_hex([
  "73706563696d656e206c6f6720310a343f532e51acbc32c981b662657453e9",
  "0700000000000000aae4269c82abed09f76060",
  "343f532e51acbc32c981b662657453e9",
  "1500000000000000f73cb5c6a1028d8fc9e682000dcaf819204e1a20a107424131",
  "343f532e51acbc32c981b662657453e9",
  "1500000000000000ffd63676a1028d8fc9e682000dcaf81908521a08a507424131",
  "343f532e51acbc32c981b662657453e9",
])

// A store from a build that accepted invisible characters. Its run has H7-01 both with and without
// U+FEFF before it, and its log has B2 with U+200B inside it.
pub const invisible_names_run: List<u8> = from_hex([
  "73706563696d656e2072756e20310aa2028d8fc9e682000dcaf81934531a1cf5074548372d303182000dcaf81934",
  "531af4d10748efbbbf48372d30318296afceb7813df6eb010090300090000108a1026e0d64fa48efbbbf48372d30",
  "3183ad4287abfcfa0f1b547940e1182d",
])

pub const invisible_names_log: List<u8> = from_hex([
  "73706563696d656e206c6f6720320abf3708a315ec2c6a80d6b858ccd5edf820000000000000009b62cf2ff7e857",
  "e982abed09f760a103766ba1a080f90183ad4287abfcfa183c1b00504352183002bf3708a315ec2c6a80d6b858cc",
  "d5edf8180000000000000082ec8fc790a6137aa1028d8fc9e682000dcaf819384a1a5099074542e2808b32bf3708",
  "a315ec2c6a80d6b858ccd5edf8",
])

// A store from a build without histories. Its older run has A1, B2, C3 and D4 as 1 1. Its newer run
// has A1 and B2 as 2 2, and its log has A1 as 3 3 and then as 4 4.
pub const earlier_older_run: List<u8> = from_hex([
  "73706563696d656e2072756e20310aa4028d8fc9e682000dcaf819e80319e80342413182000dcaf819e80319e803",
  "42423282000dcaf819e80319e80342433382000dcaf819e80319e8034244348296afceb7813df6eb022018000484",
  "0100010001004042221010a1026e0d64fa42443483ad4287abfcfa0f1b2302e964183e",
])

pub const earlier_newer_run: List<u8> = from_hex([
  "73706563696d656e2072756e20310aa2028d8fc9e682000dcaf819d00719d00742413182000dcaf819d00719d007",
  "4242328296afceb7813df6eb010019000004221001a1026e0d64fa42423283ad4287abfcfa0f1b0523970f1822",
])

pub const earlier_log: List<u8> = from_hex([
  "73706563696d656e206c6f6720320a8483d095225bee7a86a0abe03b1d4c1e320000000000000039543f884176a5",
  "e782abed09f760a203766ba1a080f90383ad4287abfcfa18311b5e680740182a020283ad4287abfcfa184d1b6cfe",
  "d80c1832048483d095225bee7a86a0abe03b1d4c1e14000000000000004fc68e73633a5255a1028d8fc9e682000d",
  "caf819b80b19b80b4241318483d095225bee7a86a0abe03b1d4c1e140000000000000041554421c2e46378a1028d",
  "8fc9e682000dcaf819a00f19a00f4241318483d095225bee7a86a0abe03b1d4c1e",
])

// A store from a build that had no renames, and accepted invisible reasons. Its run has Al, with a
// correction, and B2. Its log has B2's withdrawal.
pub const invisible_reasons_run: List<u8> = from_hex([
  "73706563696d656e2072756e20320aa203000049dec9e60262c1da4e82000dcaf819204e1a20a107c2646a82000d",
  "caf81908521a08a50742c2ad42416c0261c1da4e82000dcaf81910271a801a064242328296afceb7813df6eb0100",
  "01004000229040a1026e0d64fa42423283ad4287abfcfa0f1b07ec77b61842",
])

pub const invisible_reasons_log: List<u8> = from_hex([
  "7265766973696f6e206c6f6720330ae81e5945574ad9454d3137e156f395ff2300000000000000c3573b910dd406",
  "de82abed09f760a1040a3f766ba1a080f9010183ad4287abfcfa18511b9e141783182a02e81e5945574ad9454d31",
  "37e156f395ff14000000000000007b48d3b8b4f1cb7ba103000049dec9e60261c1966143e2808b424232e81e5945",
  "574ad9454d3137e156f395ff",
])

// A log of the fourth version, with each kind of revision that a write can add. Its first append is
// `record A 1 20`, `correct A 2 20 because bent` and `rename A B because mistyped`. Its second is
// `correct B 3 20`.
pub const fourth_version_log: List<u8> = from_hex([
  "73657175656e6365206c6f6720340aebb8fbd1cbca00e89b72ef3fa8608aaf070000000000000093cee85a94df76",
  "0382abed09f76060ebb8fbd1cbca00e89b72ef3fa8608aaf7b000000000000003d1ac6d594bc68dba403000049de",
  "c9e60261c1da4e82000dcaf819204e19e80341410261c2646a82000dcaf819204e19d0074462656e7441410261c1",
  "96615672656e616d656420746f20423a206d6973747970656441410261c2027d82000dcaf819204e19d007581872",
  "656e616d65642066726f6d20413a206d697374797065644142ebb8fbd1cbca00e89b72ef3fa8608aaf1b00000000",
  "000000b5f200b5bdbb44b0a103000049dec9e60261c2646a82000dcaf819204e19b80be04142ebb8fbd1cbca00e8",
  "9b72ef3fa8608aaf",
])
