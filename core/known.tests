// The prime factors of 2^width - 1 for each width from 1, as the `factor` command gives them.
pub const factors: List<List<u64>> = [
  [],
  [3],
  [7],
  [3, 5],
  [31],
  [3, 7],
  [127],
  [3, 5, 17],
  [7, 73],
  [3, 11, 31],
  [23, 89],
  [3, 5, 7, 13],
  [8191],
  [3, 43, 127],
  [7, 31, 151],
  [3, 5, 17, 257],
  [131_071],
  [3, 7, 19, 73],
  [524_287],
  [3, 5, 11, 31, 41],
  [7, 127, 337],
  [3, 23, 89, 683],
  [47, 178_481],
  [3, 5, 7, 13, 17, 241],
  [31, 601, 1801],
  [3, 2731, 8191],
  [7, 73, 262_657],
  [3, 5, 29, 43, 113, 127],
  [233, 1103, 2089],
  [3, 7, 11, 31, 151, 331],
  [2_147_483_647],
  [3, 5, 17, 257, 65_537],
  [7, 23, 89, 599_479],
  [3, 43_691, 131_071],
  [31, 71, 127, 122_921],
  [3, 5, 7, 13, 19, 37, 73, 109],
  [223, 616_318_177],
  [3, 174_763, 524_287],
  [7, 79, 8191, 121_369],
  [3, 5, 11, 17, 31, 41, 61_681],
  [13_367, 164_511_353],
  [3, 7, 43, 127, 337, 5419],
  [431, 9719, 2_099_863],
  [3, 5, 23, 89, 397, 683, 2113],
  [7, 31, 73, 151, 631, 23_311],
  [3, 47, 178_481, 2_796_203],
  [2351, 4513, 13_264_529],
  [3, 5, 7, 13, 17, 97, 241, 257, 673],
  [127, 4_432_676_798_593],
  [3, 11, 31, 251, 601, 1801, 4051],
  [7, 103, 2143, 11_119, 131_071],
  [3, 5, 53, 157, 1613, 2731, 8191],
  [6361, 69_431, 20_394_401],
  [3, 7, 19, 73, 87_211, 262_657],
  [23, 31, 89, 881, 3191, 201_961],
  [3, 5, 17, 29, 43, 113, 127, 15_790_321],
  [7, 32_377, 524_287, 1_212_847],
  [3, 59, 233, 1103, 2089, 3_033_169],
  [179_951, 3_203_431_780_337],
  [3, 5, 7, 11, 13, 31, 41, 61, 151, 331, 1321],
  [2_305_843_009_213_693_951],
  [3, 715_827_883, 2_147_483_647],
  [7, 73, 127, 337, 92_737, 649_657],
  [3, 5, 17, 257, 641, 65_537, 6_700_417],
]
