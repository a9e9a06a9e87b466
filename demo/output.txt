The dal and the chai go on (limit 12000 W)
        load      asked  granted   actual  kHz in each slice
  dal   pot        7000     7000     7032  31.0  30.9  31.0  30.9  31.0  31.0
  rice  no pot        0        0        0     -     -     -     -     -     -
  roti  no pot        0        0        0     -     -     -     -     -     -
  chai  pot        1500     1500     1502  46.3  46.3  46.2  46.2  46.3  46.3

Rice and roti join them, and the big three take turns (limit 12000 W)
        load      asked  granted   actual  kHz in each slice
  dal   pot        7000     3500     3494  33.5     -  31.8  33.5     -  31.8
  rice  pot        6000     3500     3506     -  36.0  37.6     -  36.0  37.6
  roti  pot        6000     3500     3495  27.5  30.1     -  27.5  30.1     -
  chai  pot        1500     1500     1501  46.3  46.3  46.3  46.3  46.4  46.3

The dal is carried out, and its spoon is left behind (limit 12000 W)
        load      asked  granted   actual  kHz in each slice
  dal   no pot     7000        0        0     -     -     -     -     -     -
  rice  pot        6000     5250     5261  36.0  37.6  36.0  37.6  36.0  37.6
  roti  pot        6000     5250     5237  30.0  27.4  30.1  27.5  30.1  27.5
  chai  pot        1500     1500     1496  46.3  46.3  46.3  46.3  46.3  46.3

The kitchen moves to the generator (limit 5000 W)
        load      asked  granted   actual  kHz in each slice
  dal   no pot     7000        0        0     -     -     -     -     -     -
  rice  pot        6000     1750     1749  39.2     -  39.1     -  39.1     -
  roti  pot        6000     1750     1750     -  32.4     -  32.3     -  32.3
  chai  pot        1500     1500     1501  46.3  46.4  46.3  46.3  46.3  46.3

