The dal and the chai go on (limit 12000 W)
        load    status             asked  granted   actual  kHz in each slice
  dal   pot     by hand             7000     7000     7032  31.0  30.9  31.0  30.9  31.0  31.0
  rice  no pot  off                    0        0        0     -     -     -     -     -     -
  roti  no pot  off                    0        0        0     -     -     -     -     -     -
  chai  pot     by hand             1500     1500     1502  46.3  46.3  46.2  46.2  46.3  46.3

Rice and roti join them, and the big three take turns (limit 12000 W)
        load    status             asked  granted   actual  kHz in each slice
  dal   pot     by hand             7000     3500     3494  33.5     -  31.8  33.5     -  31.8
  rice  pot     by hand             6000     3500     3506     -  36.0  37.6     -  36.0  37.6
  roti  pot     by hand             6000     3500     3495  27.5  30.1     -  27.5  30.1     -
  chai  pot     by hand             1500     1500     1501  46.3  46.3  46.3  46.3  46.4  46.3

The dal is carried out, and its spoon is left behind (limit 12000 W)
        load    status             asked  granted   actual  kHz in each slice
  dal   no pot  by hand             7000        0        0     -     -     -     -     -     -
  rice  pot     by hand             6000     5250     5261  36.0  37.6  36.0  37.6  36.0  37.6
  roti  pot     by hand             6000     5250     5237  30.0  27.4  30.1  27.5  30.1  27.5
  chai  pot     by hand             1500     1500     1496  46.3  46.3  46.3  46.3  46.3  46.3

The kitchen moves to the generator (limit 5000 W)
        load    status             asked  granted   actual  kHz in each slice
  dal   no pot  by hand             7000        0        0     -     -     -     -     -     -
  rice  pot     by hand             6000     1750     1749  39.2     -  39.1     -  39.1     -
  roti  pot     by hand             6000     1750     1750     -  32.4     -  32.3     -  32.3
  chai  pot     by hand             1500     1500     1501  46.3  46.4  46.3  46.3  46.3  46.3

The rice is carried out, and a new dal's 3 s boil will take 6 s (limit 5000 W)
        load    status             asked  granted   actual  kHz in each slice
  dal   pot     stage 1, 6 s        3500     1750     1748  35.1     -  35.1     -  35.1     -
  rice  no pot  by hand             6000        0        0     -     -     -     -     -     -
  roti  pot     by hand             6000     1750     1752     -  32.4     -  32.4     -  32.4
  chai  pot     by hand             1500     1500     1499  46.3  46.3  46.3  46.3  46.3  46.3

Six seconds later, the dal has turned itself down (limit 5000 W)
        load    status             asked  granted   actual  kHz in each slice
  dal   pot     stage 2, 11 s        800      800      799  50.7  50.7  50.7  50.8  50.7  50.7
  rice  no pot  by hand             6000        0        0     -     -     -     -     -     -
  roti  pot     by hand             6000     2700     2708  34.9  34.8  34.9  34.9  34.9  34.9
  chai  pot     by hand             1500     1500     1504  46.4  46.3  46.3  46.3  46.3  46.3

Two minutes later, the dal is done, and a new rice pot stays cold (limit 5000 W)
        load    status             asked  granted   actual  kHz in each slice
  dal   pot     finished               0        0        0     -     -     -     -     -     -
  rice  pot     abandoned              0        0        0     -     -     -     -     -     -
  roti  pot     by hand             6000     3500     3521  32.4  32.4  32.4  32.4  32.3  32.4
  chai  pot     by hand             1500     1500     1505  46.3  46.3  46.3  46.3  46.4  46.3

The meal is waiting for that rice, so it's put first (*) (limit 9000 W)
        load    status             asked  granted   actual  kHz in each slice
  dal   pot     finished               0        0        0     -     -     -     -     -     -
* rice  pot     by hand             6000     6000     5999  36.0  36.0  36.0  36.0  36.0  36.0
  roti  pot     by hand             6000     1500     1493  41.8  41.9  41.7  41.7  41.8  41.7
  chai  pot     by hand             1500     1500     1501  46.3  46.3  46.3  46.3  46.3  46.3

