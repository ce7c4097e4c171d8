Royalties    1,500.00
  paid       1,026.34
  frozen       177.00
  unclaimed    296.66

Frozen: 177.00 of the lyricist's share of Farol de Barracas
  These claims add up to 150% at San Telmo:
  c2  Ana Quiroga         100%  worldwide  from 1988-04-01
  c3  Herederos de Muñoz   50%  in AR, UY  from 2026-01-01

Paid
  Carlos Ibarra                                     362.17
    Farol de Barracas  composer   100%  c1  362.17
  Inés Roldán                                       273.33
    El Tranvía (arr.)  arranger   100%  c6  213.33
    Popurrí del Sur    arranger   100%  c7   60.00
  Editorial Riachuelo                               145.00
    Farol de Barracas  publisher  100%  c4  145.00
  Familia Bassi                                     141.67
    El Tranvía         composer   100%  c5  141.67
  Ana Quiroga                                       104.17
    Farol de Barracas  lyricist   100%  c2  104.17

Unclaimed
  El Tranvía         composer   right expired      180.00
  Farol de Barracas  publisher  not fully claimed   69.44
  El Tranvía         publisher  not fully claimed   47.22
