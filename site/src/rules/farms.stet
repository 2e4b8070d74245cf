// The five nights that were laid out by hand. Fields run on into the scrub, so there's no way round
// the outside, and neighbors list the same corners where their fences are joined.
import ./land { Field, Land, Planting }
import ./night { Leg, Night }
import ./vector { Vector, at }

// Takes the x and y of each point in turn.
fn points(numbers: [F64]) -> List<Vector> {
  List.filled_by(numbers.size / 2, i => at(numbers[2 * i], numbers[2 * i + 1]))
}

fn field(planting: Planting, corners: [F64]) -> Field { Field(planting, points(corners)) }

fn walk(numbers: [F64]) -> List<Leg> { points(numbers).map(to => Leg { to, is_rumbling: false }) }
fn rumble(numbers: [F64]) -> List<Leg> { points(numbers).map(to => Leg { to, is_rumbling: true }) }

pub fn wide_lane() -> Night {
  fields: List<Field> = [
    field(:maize, [560, 20, 1020, 20, 1020, 330, 1010, 770, 580, 780]),
    field(:beans, [560, 1020, 1250, 1010, 1270, 1280, 560, 1280]),
    field(:sunflowers, [1245, 580, 1680, 560, 1700, 1280, 1270, 1280, 1250, 1010]),
    field(:homestead, [1020, 20, 1690, 20, 1670, 320, 1020, 330]),
  ]

  Night {
    land: Land(at(2300, 1300), fields: fields, temptations: points([1250, 350])),
    start: at(440, 900),
    herd_size: 4,
    sunrise: 48,
    old_path: walk([1150, 930, 1160, 700]) + rumble([1120, 440, 1450, 420]) + walk([1750, 420]),
  }
}

pub fn melon_row() -> Night {
  fields: List<Field> = [
    field(:melons, [580, 20, 1080, 20, 1040, 535, 580, 545]),
    field(:beans, [1080, 20, 1620, 20, 1690, 775, 1385, 790, 1040, 535]),
    field(:homestead, [1620, 20, 2300, 20, 2290, 375, 1885, 420, 1690, 775]),
    field(:maize, [580, 755, 965, 745, 1315, 1005, 1300, 1280, 580, 1280]),
    field(:melons, [1315, 1005, 1810, 985, 1830, 1280, 1300, 1280]),
    field(:melons, [1810, 985, 2015, 620, 2300, 585, 2310, 1280, 1830, 1280]),
  ]

  temptations = points([780, 600, 1180, 850, 1540, 850, 1560, 930, 1900, 750, 2180, 560])
  Night {
    land: Land(at(2900, 1300), fields: fields, temptations: temptations),
    start: at(440, 650),
    herd_size: 5,
    sunrise: 60,
    old_path: walk([700, 690, 1000, 660, 1250, 780, 1420, 890])
      + rumble([1780, 890, 1840, 640, 1920, 480])
      + walk([2350, 430]),
  }
}

pub fn hairpins() -> Night {
  fields: List<Field> = [
    field(:maize, [560, 20, 800, 20, 800, 170, 800, 1020, 560, 1030]),
    field(:beans, [800, 20, 1460, 20, 1460, 170, 1240, 170, 800, 170]),
    field(:homestead, [1460, 20, 1890, 20, 1880, 340, 1460, 340, 1460, 170]),
    field(:melons, [560, 1260, 1020, 1250, 1020, 1380, 560, 1380]),
    field(:beans, [1020, 1250, 1460, 1200, 1460, 1380, 1020, 1380]),
    field(:sunflowers, [1460, 560, 1890, 570, 1900, 1380, 1460, 1380, 1460, 1200]),
  ]

  rows = [points([1020, 1250, 1020, 420]), points([1240, 170, 1240, 960])]
  Night {
    land: Land(at(2500, 1400), fields: fields, rows: rows, temptations: points([1430, 760])),
    start: at(440, 1150),
    herd_size: 5,
    sunrise: 90,
    old_path: walk([950, 1180, 940, 800, 880, 400])
      + rumble([900, 240, 1170, 250])
      + walk([1150, 600, 1090, 960])
      + rumble([1110, 1140, 1390, 1120])
      + walk([1340, 850, 1300, 400, 1900, 420]),
  }
}

pub fn two_ways() -> Night {
  fields: List<Field> = [
    field(:maize, [620, 20, 1100, 20, 1130, 220, 1060, 410, 620, 410]),
    field(:beans, [1100, 20, 1800, 20, 1770, 220, 1130, 220]),
    field(:homestead, [1800, 20, 2300, 20, 2290, 450, 1850, 450, 1770, 220]),
    field(:sunflowers, [700, 560, 1165, 560, 1240, 1070, 800, 1020]),
    field(:homestead, [1165, 560, 1235, 370, 1665, 370, 1745, 600, 1660, 1110, 1240, 1070]),
    field(:melons, [1745, 600, 2260, 600, 2150, 1030, 1660, 1110]),
    field(:melons, [600, 1240, 1230, 1320, 1230, 1580, 600, 1580]),
    field(:maize, [1230, 1320, 1700, 1360, 2300, 1260, 2300, 1580, 1230, 1580]),
  ]

  temptations = points([980, 1080, 1000, 1250, 1450, 1300, 1900, 1110, 1950, 1280])
  Night {
    land: Land(at(2900, 1600), fields: fields, temptations: temptations),
    start: at(500, 485),
    herd_size: 6,
    sunrise: 66,
    old_path: walk([980, 500])
      + rumble([1150, 510, 1190, 270, 1350, 270])
      + walk([1580, 280])
      + rumble([1740, 280, 1770, 560, 2050, 560])
      + walk([2350, 530]),
  }
}

pub fn village() -> Night {
  fields: List<Field> = [
    field(:beans, [620, 400, 975, 400, 746, 778, 600, 780]),
    field(:maize, [600, 780, 746, 778, 812, 1296, 820, 1480, 600, 1480]),
    field(:melons, [812, 1296, 1596, 1335, 1600, 1480, 820, 1480]),
    field(:homestead, [1596, 1335, 1619, 783, 2015, 780, 2023, 987, 2030, 1480, 1600, 1480]),
    field(:sunflowers, [1619, 783, 1848, 456, 2003, 471, 2015, 780]),
    field(:maize, [2023, 987, 2400, 1045, 2400, 1480, 2030, 1480]),
    field(:maize, [620, 20, 1330, 20, 1325, 200, 620, 200]),
    field(:sunflowers, [1330, 20, 1760, 20, 1752, 244, 1421, 717, 1030, 695, 1325, 200]),
    field(:homestead, [1030, 695, 1421, 717, 1404, 1125, 988, 1104, 954, 822]),
    field(:beans, [1760, 20, 2400, 20, 2400, 290, 2197, 289, 1752, 244]),
    field(:melons, [2197, 289, 2400, 290, 2400, 845, 2217, 813]),
  ]

  temptations = points([760, 240, 800, 950, 1200, 1290, 1640, 480, 2180, 600, 2060, 640])
  Night {
    land: Land(at(3000, 1500), fields: fields, temptations: temptations),
    start: at(520, 300),
    herd_size: 7,
    sunrise: 125,
    old_path: walk([900, 330])
      + rumble([1190, 270, 1080, 520])
      + walk([880, 800, 900, 1020])
      + rumble([880, 1240, 1150, 1230])
      + walk([1300, 1210])
      + rumble([1560, 1270, 1540, 1000])
      + walk([1530, 750, 1720, 510])
      + rumble([1820, 310, 2150, 340, 2110, 700, 2080, 950, 2300, 970])
      + walk([2450, 990]),
  }
}
