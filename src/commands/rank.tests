// `rank` of single recordings.
import server/scenarios { run_command }
import ./fixtures {
  File, coarse, column, damaged, gentle, jagged, plateau_target, printed, push, refused, silent,
  steep_target, wave, with_files,
}

// This is twice the spectrum of `push`.
const push_target = File { name: "push_target", text: "0.05 2.567\n0.5 2.085\n" }

const rank_all = "rank coarse gentle silent push --target push_target --step 0.01"

test "rank lists the best first, and says why it refused the others" with scenarios {
  with_files([coarse, gentle, silent, push, push_target], () => {
    expect run_command(rank_all) == printed("""
      # allowed scale 0.25 to 4
      rank   scale  misfit  short_periods  recording
         1       2  0.0000              1  push
         2  2.6875  0.0428              2  coarse
      # refused: gentle needs a scale of 20
      # refused: silent is silent
      """)
  })
}

test "rank takes a limit on scaling, and on how many it selects" with scenarios {
  with_files([coarse, gentle, silent, push, push_target], () => {
    expect run_command("{rank_all} --max-scale 1.5") == printed("""
      # allowed scale 0.66667 to 1.5
      rank  scale  misfit  short_periods  recording
      # refused: coarse needs a scale of 2.6875
      # refused: gentle needs a scale of 20
      # refused: silent is silent
      # refused: push needs a scale of 2
      """)
    expect run_command("{rank_all} --top 1") == printed("""
      # allowed scale 0.25 to 4
      rank  scale  misfit  short_periods  recording
         1      2  0.0000              1  push
      # refused: gentle needs a scale of 20
      # refused: silent is silent
      """)
  })
}

test "a name that's given twice counts once, among the selected and the refused" with scenarios {
  knocks = column("knocks", "0 0.5 -0.25 0.5 0.25 -0.5 -0.25 -0.25 0")
  taps = column("taps", "0.0 0.01 -0.005 0.01 0.005 -0.01 -0.005 -0.005 0.0")
  with_files([wave, knocks, taps, steep_target], () => {
    names = "wave taps knocks wave knocks taps"
    expect run_command("rank {names} --top 2 --step 0.01 --target steep_target") == printed("""
      # allowed scale 0.25 to 4
      rank   scale  misfit  short_periods  recording
         1  2.5199  0.0785              0  knocks
         2  1.7197  0.2522              0  wave
      # refused: taps needs a scale of 126
      """)
  })
}

test "a copy or another spelling is another recording" with scenarios {
  with_files([wave, wave.copied_to("wave_copy"), steep_target], () => {
    names = "wave_copy wave ./wave wave_copy"
    expect run_command("rank {names} --step 0.01 --target steep_target") == printed("""
      # allowed scale 0.25 to 4
      rank   scale  misfit  short_periods  recording
         1  1.7197  0.2522              0  wave_copy
         2  1.7197  0.2522              0  wave
         3  1.7197  0.2522              0  ./wave
      """)
  })
}

test "repeating names, anywhere on the command line, changes no ranking" (picks: List<u8>, top: u8)
    with scenarios {
  with_files([push, coarse, gentle, silent, wave, jagged, push_target], () => {
    known = ["push", "./push", "coarse", "gentle", "silent", "wave", "jagged"]
    names = (picks + [0]).map(pick => Text(known[pick % known.size]))
    var once = List<Text>()
    for name in names { once.push_unique(name) }

    options = "--target push_target --step 0.01 --top {1 + top % 8}"
    expected = run_command("rank {once.join(" ")} {options}")
    expect expected.exit_code == 0
    expect run_command("rank {"{names.join(" ")} ".repeat(each(1, 40))}{options}") == expected
  })
}

test "rank gives no ranking if any file can't be used" with scenarios {
  with_files([coarse, gentle, silent, push, damaged, push_target], () => {
    expect run_command("{rank_all} damaged") == refused("damaged: line 2: expected a number")
    expect run_command("rank silent --target x") == refused("x: no such file or folder")
    expect run_command("rank silent --target damaged")
      == refused("damaged: line 2: expected a number")
    expect run_command("rank --target push_target").exit_code == 2
    expect run_command("{rank_all} --max-scale 0.5").exit_code == 2
  })
}

test "the best of a library that takes several rounds are selected, wherever they are"
    with scenarios {
  copies = List.filled_by(140, i => "coarse{i}")
  files = copies.map(name => coarse.copied_to(name)) + [push, gentle, damaged, push_target]
  with_files(files, () => {
    library = "{copies[..70].join(" ")} push gentle {copies[70..].join(" ")} ./push"
    expect run_command("rank {library} --target push_target --step 0.01 --top 3") == printed("""
      # allowed scale 0.25 to 4
      rank   scale  misfit  short_periods  recording
         1       2  0.0000              1  push
         2       2  0.0000              1  ./push
         3  2.6875  0.0428              2  coarse0
      # refused: gentle needs a scale of 20
      """)
    expect run_command("rank {library} x damaged --target push_target --step 0.01")
      == refused("x: no such file or folder")
  })
}

// Each line has the samples of one recording, from r1 to r40.
const forty_recordings = """
  -0.1029 -0.0053 0.2726 0.0641 -0.3266 -0.2775 -0.124 0.0791 -0.0883 -0.1913 -0.1047 -0.0603 0.0057 0.0289 0.0214 0.0138 0.032 0.024 0.0163 0.0102 0.0083 0.0068 0.0052 0.0041
  -0.1214 -0.0497 -0.1171 -0.2377 0.0848 0.0842 0.0111 0.3016 0.1797 0.0258 -0.0735 -0.0848 -0.0447 -0.0146 0.0079 0.0284 0.0367 0.0331 0.0316 0.027 0.0207 0.0175 0.0141 0.0112
  -0.0072 0.3037 0.0251 -0.5142 -0.3305 -0.0991 0.0089 0.0997 0.0732 0.0095 -0.039 -0.0379 -0.0407 -0.0073 0.0065 -0.0087 -0.0004 0.0001 0.0046 0.0078 0.0073 0.004 0.0038 0.0023
  0.1025 0.2794 -0.1579 -0.708 -0.5953 -0.287 -0.2597 -0.4446 -0.4175 -0.2001 -0.2547 -0.1519 -0.1031 -0.0706 -0.0432 -0.0411 -0.0338 -0.0171 -0.0151 -0.0131 -0.0129 -0.0108 -0.0081 -0.0059
  0.0126 0.0033 -0.0117 -0.1846 -0.0954 -0.0803 0.1611 -0.0398 0.291 -0.0696 -0.0516 0.0035 -0.0046 -0.0231 -0.0195 -0.0071 0.0048 -0.005 -0.0032 -0.0043 -0.0016 -0.0019 -0.0014 -0.0006
  -0.062 0.1287 -0.1595 0.0351 -0.3227 -0.0624 -0.0661 0.1773 0.2474 0.2029 0.143 0.138 0.1091 0.066 0.0633 0.0218 0.0171 0.0254 0.0223 0.0143 0.0133 0.0108 0.0082 0.0063
  -0.1509 -0.1716 0.0857 0.0076 0.051 -0.3448 -0.3282 -0.3292 -0.1423 -0.0984 -0.0799 -0.1016 -0.1121 -0.0899 -0.0483 -0.0622 -0.0736 -0.0473 -0.0315 -0.0235 -0.0181 -0.0149 -0.0122 -0.0104
  0.0518 0.3139 0.1575 0.2978 -0.0929 -0.0553 -0.2694 -0.1927 -0.1629 -0.0592 -0.069 -0.0961 -0.1051 -0.1228 -0.0707 -0.0779 -0.0617 -0.0453 -0.0367 -0.0327 -0.0254 -0.0187 -0.014 -0.0118
  -0.0651 -0.3727 -0.6284 -0.5488 -1.1954 -0.4341 -0.3757 -0.2114 -0.1758 -0.0683 -0.0799 -0.0294 0.0008 0.0144 0.0032 0.0168 0.0144 0.0136 0.0122 0.0128 0.0081 0.0077 0.0064 0.0046
  0.1061 -0.0886 -0.0084 -0.6536 -0.5478 -0.086 0.275 0.0348 -0.0403 -0.0574 -0.2316 -0.102 -0.057 -0.0325 -0.0081 -0.0105 -0.0066 -0.0006 0.0024 0.0007 -0.0016 -0.0006 -0.0002 -0.0007
  0.0655 0.3208 0.0465 -0.2198 -0.069 0.3753 0.3876 0.1281 0.0111 0.0067 0.0713 0.058 0.0349 0.0232 0.0219 0.0092 0.0076 0.0077 0.0123 0.0098 0.0095 0.0065 0.0058 0.0048
  0.0446 0.0066 1.0045 0.9647 0.8296 0.779 0.5136 0.2891 0.3008 0.1973 0.216 0.1619 0.0638 0.017 -0.0019 -0.0263 -0.0217 -0.0191 -0.0116 -0.0115 -0.0096 -0.007 -0.0051 -0.0046
  0.1823 -0.08 0.0267 -0.0571 -0.2956 -0.379 -0.4096 -0.3438 -0.2269 -0.0869 -0.0559 0.0089 0.0218 0.0191 0.0108 -0.0034 -0.016 -0.0135 -0.0116 -0.0086 -0.0064 -0.0066 -0.0058 -0.0052
  -0.0377 -0.4095 0.0805 1.0403 0.9781 1.1301 1.1934 1.1039 0.9965 0.9162 0.7143 0.4882 0.3248 0.2777 0.2307 0.1841 0.1269 0.1 0.0797 0.0611 0.0475 0.0406 0.0335 0.0273
  -0.1375 0.2155 0.2794 0.0502 0.3202 0.0012 0.49 0.4977 0.3944 0.3952 0.2351 0.2183 0.2127 0.1967 0.1676 0.1217 0.1005 0.0729 0.0594 0.0461 0.0357 0.0295 0.0252 0.021
  -0.001 -0.138 -0.0056 0.3861 0.7699 0.766 0.6182 0.4473 0.298 0.1376 -0.0019 -0.0937 -0.039 -0.0333 -0.0098 -0.0252 -0.0182 -0.0148 -0.0094 -0.0082 -0.005 -0.0029 -0.0013 -0.0021
  -0.0778 -0.3169 -0.0762 -0.1138 0.395 0.5009 0.3021 0.3775 0.3335 0.2122 0.237 0.1587 0.1978 0.1823 0.1396 0.1095 0.095 0.0679 0.054 0.0395 0.0319 0.0255 0.0214 0.017
  0.0338 0.0974 -0.0648 -0.1596 0.086 0.274 0.0958 0.1323 -0.0804 0.0486 0.0689 0.0785 0.0885 0.074 0.1004 0.0997 0.0701 0.0714 0.0627 0.0541 0.0407 0.0325 0.0257 0.0202
  -0.0739 -0.1151 0.0368 -0.1754 -0.4008 -0.3354 -0.7456 -0.3745 -0.1921 -0.0922 -0.0638 -0.0057 0.0269 0.0213 0.0031 -0.0053 -0.0054 -0.0103 -0.0063 -0.0027 -0.0046 -0.0026 -0.0026 -0.0022
  -0.0673 -0.0948 0.3221 0.3396 0.3262 0.4465 0.1227 0.2382 0.3289 0.2558 0.419 0.3289 0.2637 0.2206 0.1942 0.1747 0.125 0.0927 0.0796 0.063 0.0498 0.0397 0.0331 0.0266
  0.0409 0.0404 -0.2978 0.0457 0.126 0.1936 0.1942 0.427 0.4647 0.4943 0.376 0.278 0.185 0.142 0.0643 0.0723 0.0592 0.048 0.0419 0.0326 0.0266 0.0222 0.0165 0.0141
  0.0515 0.1073 -0.1099 0.5206 -0.0372 -0.0204 0.1813 0.2591 0.291 0.1381 0.2436 0.1601 0.1271 0.1024 0.0822 0.0596 0.0608 0.0492 0.0433 0.0306 0.0256 0.0203 0.0165 0.0133
  -0.1074 -0.2093 -0.0758 -0.2813 -0.5711 -0.8832 -0.5959 -0.5333 -0.5266 -0.5268 -0.5997 -0.4825 -0.4236 -0.3436 -0.2519 -0.2074 -0.1682 -0.13 -0.1052 -0.0842 -0.0695 -0.0567 -0.0467 -0.0369
  -0.1097 -0.1367 0.22 -0.3586 -0.087 -0.2291 0.021 -0.0371 -0.0489 -0.0001 -0.0397 -0.0338 -0.0344 0.0061 0.0096 -0.0119 -0.0071 -0.0046 -0.0039 0.0001 0.0017 -0.0004 0.0006 0.0002
  -0.1335 -0.2092 -0.1767 -0.7417 -0.7585 0.0215 -0.2934 -0.3444 -0.2667 -0.4281 -0.3524 -0.2352 -0.1977 -0.1903 -0.1522 -0.1331 -0.1053 -0.0845 -0.0682 -0.057 -0.0431 -0.0342 -0.0268 -0.0214
  -0.114 0.4218 0.9399 0.5819 0.6094 -0.0031 0.2854 0.2289 0.1861 0.3 0.16 0.1541 0.0788 0.0545 0.0663 0.0233 0.0103 0.0165 0.0161 0.0113 0.0104 0.0093 0.0075 0.0054
  -0.0153 -0.0935 -0.4694 -0.7642 -0.438 -0.608 -0.6202 -0.6105 -0.547 -0.4454 -0.3943 -0.3766 -0.3081 -0.2228 -0.1799 -0.1567 -0.1044 -0.0872 -0.0689 -0.0561 -0.0436 -0.0345 -0.0283 -0.0221
  0.0792 0.1493 0.4765 0.7018 0.4709 0.3711 0.6183 0.5683 0.5693 0.5807 0.4092 0.2845 0.2571 0.1792 0.1278 0.0969 0.0775 0.065 0.0488 0.0402 0.0323 0.025 0.0185 0.0155
  0.0207 0.2113 0.2636 0.4941 0.017 -0.1237 -0.1046 0.0686 0.1546 0.278 0.1837 0.2454 0.2005 0.1618 0.1134 0.0965 0.0774 0.0508 0.0375 0.0298 0.0235 0.0176 0.014 0.0116
  -0.1665 -0.0257 0.2016 0.2098 0.5759 0.3735 0.4301 0.4526 0.4599 0.2989 0.3826 0.3249 0.2945 0.2614 0.1951 0.1471 0.1226 0.0973 0.0763 0.0603 0.0492 0.0392 0.03 0.0239
  -0.0446 0.0647 0.3619 0.8635 0.3067 0.0666 -0.1373 -0.1621 -0.1485 -0.2403 -0.1726 -0.2095 -0.1475 -0.1405 -0.1069 -0.0799 -0.0648 -0.0551 -0.047 -0.0405 -0.0297 -0.023 -0.017 -0.0134
  -0.0121 -0.0449 -0.0669 0.1571 0.0894 -0.3003 -0.1721 -0.1811 -0.1719 -0.1267 -0.0855 -0.0108 0.0144 0.0143 -0.0013 -0.0131 -0.0085 0.0005 0.0005 0.0002 0.001 -0.0008 -0.0009 -0.0005
  0.1259 0.1762 0.3326 0.5289 0.1846 -0.2407 -0.423 -0.2831 -0.0947 -0.0639 -0.1443 -0.0459 -0.0932 -0.0867 -0.0792 -0.0604 -0.0393 -0.0397 -0.033 -0.0256 -0.0224 -0.0181 -0.0143 -0.0121
  -0.0881 0.068 0.1667 -0.0093 0.0033 0.0623 0.0701 0.0705 0.1392 0.2048 0.2689 0.2101 0.1422 0.1312 0.0995 0.0697 0.0698 0.0605 0.0471 0.0368 0.0302 0.0243 0.0198 0.0158
  0.2 0.2 0.2 0.2 0.2 0.2 0.2 0.2 0.2 0.2 0.2 0.2 0.2 0.2 0.2 0.2 0.2 0.2 0.2 0.2 0.2 0.2 0.2 0.2
  0.0022 -0.0027 -0.0178 -0.0247 -0.0182 -0.0047 -0.0181 -0.0211 -0.0153 -0.012 -0.0114 -0.0064 -0.0047 -0.0042 -0.0027 -0.0024 -0.0013 -0.0011 -0.0006 -0.0004 -0.0003 -0.0003 -0.0002 -0.0002
  -0.0532 0.1309 -0.1398 -0.0329 -0.3092 -0.2667 -0.0069 0.0374 0.0873 0.0763 0.0456 0.1644 0.0875 0.0736 0.0909 0.0601 0.0427 0.0325 0.0225 0.0177 0.0146 0.0116 0.0085 0.0073
  -1.2799 -1.9932 -3.2889 -10.045 -2.8687 -4.137 -3.0311 -5.3487 3.1558 1.3201 3.3779 4.0454 3.4884 3.6622 3.1066 2.318 1.874 1.5627 1.3718 1.1319 0.9193 0.7505 0.5945 0.464
  -0.0569 -0.2114 -0.1857 -0.2582 -0.2952 -0.4641 -0.4687 -0.4372 -0.4048 -0.2629 -0.2631 -0.1406 -0.2015 -0.1505 -0.131 -0.109 -0.0948 -0.0803 -0.0613 -0.0467 -0.0357 -0.0285 -0.0239 -0.0193
  -0.0661 -0.0504 -0.1751 -0.31 -0.9914 -0.6826 -0.392 -0.2412 -0.2164 -0.2084 -0.0937 0.0009 0.0313 0.0223 0.0351 0.0577 0.0409 0.0393 0.0273 0.0196 0.0194 0.0141 0.0108 0.0078
  """

test "the second round has some of the best, and some that are refused" with scenarios {
  lines = forty_recordings.lines()
  files = List.filled_by(lines.size, i => column("r{i + 1}", lines[i]))
  names = files.map(file => file.name).join(" ")
  with_files(files + [plateau_target], () => {
    command = "rank {names} --step 0.01 --target plateau_target --max-scale 6 --top 3 --at-least 1"
    expect run_command(command) == printed("""
      # allowed scale 0.16667 to 6
      # at least 1 of the target: met, scales times 1.2547, lowest at 0.4 s
      rank   scale  misfit  short_periods  recording
         1  2.4172  0.1008              1  r39
         2  5.3073  0.2087              1  r34
         3  1.1531  0.2140              1  r9
      # refused: r5 needs a scale of 6.0225
      # refused: r35 is silent
      # refused: r36 needs a scale of 33.548
      # refused: r38 needs a scale of 0.078546
      """)
  })
}
