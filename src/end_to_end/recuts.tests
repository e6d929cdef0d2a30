// When the command recuts the territories, and when it rests.
import server/scenarios
import /src/samples { channel, search_of }
import /src/sea { Sea }
import ./command { drift }

fn history_in(printed: Str) -> Text { printed.cut_text("\n\n").0 }

test "an imbalance just at the default threshold brings no recut, and one above it does"
    with scenarios {
  arguments = "sea.json --particles 20 --steps 5 --seed 3 --nodes 2"
  expect drift(channel(columns: 6, east_m: 3000), arguments).printed() == """
    step  afloat  beached  out  passed  imbalance  loads
       0      20        0    0       9        10%  9 11
       1      20        0    0       4        50%  5 15
       2      20        0    0       1        60%  4 16   recut to 0%, moving 12
       3      20        0    0       0         0%  10 10
       4      20        0    0       0         0%  10 10
       5      20        0    0       0         0%  10 10

    ...69.
    ...67.
    1-9 afloat, in ninths of the fullest cell's 7   x beached   # land

    After 5 steps and 1 recut: 20 afloat, 0 beached, 0 out of area

    """
}

test "crashes of the leader before and after a recut change no territories" with scenarios {
  sea = Sea {
    ..channel(east_m: 4700),
    currents: [14, 10].map(speed => List.filled(10, some((speed, 0)))),
  }

  arguments = "sea.json --particles 24 --steps 11 --seed 7 --nodes 2 --threshold 60"
  troubles = "--save-every 2 --crash 0@3 --crash 0@6 --crash 0@11"
  expect drift(sea, "{arguments} {troubles}").printed() == """
    step  afloat  beached  out  passed  imbalance  loads
       0      24        0    0      14        17%  14 10
       1      24        0    0       2         0%  12 12
       2      24        0    0       2        17%  10 14
       3      24        0    0       1        25%  9 15
       4      24        0    0       4        59%  5 19
       5      24        0    0       1        67%  4 20   recut to 0%, moving 12
       6      24        0    0       3         9%  11 13
       7      24        0    0       1         0%  12 12
       8      24        0    0       1         9%  11 13
       9      24        0    0       1         0%  12 12
      10      24        0    0       0         0%  12 12
      11      23        0    1       0         5%  12 11

    .....492..
    ....266...
    1-9 afloat, in ninths of the fullest cell's 8   x beached   # land

    After 11 steps and 1 recut: 23 afloat, 0 beached, 1 out of area

    """
}

test "with a rest of 0, recuts may come in every step" with scenarios {
  arguments = "sea.json --particles 24 --steps 10 --seed 1 --nodes 3 --threshold 20 --rest 0"
  expect drift(channel(), arguments).printed() == """
    step  afloat  beached  out  passed  imbalance  loads
       0      24        0    0      16       200%  24 0 0   recut to 0%, moving 16
       1      24        0    0       6        63%  7 4 13   recut to 0%, moving 6
       2      24        0    0       7        63%  8 3 13   recut to 0%, moving 5
       3      24        0    0       5        50%  9 3 12   recut to 0%, moving 11
       4      24        0    0       5        25%  4 10 10  recut to 0%, moving 5
       5      24        0    0       3        13%  7 8 9
       6      24        0    0       5        63%  4 13 7   recut to 0%, moving 5
       7      24        0    0       3        38%  6 11 7   recut to 0%, moving 15
       8      24        0    0       6        50%  9 3 12   recut to 0%, moving 11
       9      24        0    0       1        13%  7 9 8
      10      24        0    0       3        50%  4 12 8   recut to 0%, moving 4

    ..396.....
    ..38......
    1-9 afloat, in ninths of the fullest cell's 8   x beached   # land

    After 10 steps and 9 recuts: 24 afloat, 0 beached, 0 out of area

    """
}

test "a recut is put off until after a rest, and isn't made if the run ends first" with scenarios {
  arguments = "sea.json --particles 24 --steps 10 --seed 1 --nodes 3 --threshold 20 --rest 3"
  expect drift(channel(), arguments).printed() == """
    step  afloat  beached  out  passed  imbalance  loads
       0      24        0    0      16       200%  24 0 0  recut to 0%, moving 16
       1      24        0    0       6        63%  7 4 13  resting
       2      24        0    0       2        75%  8 2 14  resting
       3      24        0    0       2        75%  9 1 14  resting
       4      24        0    0       0        75%  9 1 14  recut to 0%, moving 11
       5      24        0    0       3        13%  7 8 9   resting
       6      24        0    0       5        63%  4 13 7  resting
       7      24        0    0       2        75%  2 14 8  resting
       8      24        0    0       3       113%  0 17 7  recut to 0%, moving 9
       9      24        0    0       1        13%  7 9 8   resting
      10      24        0    0       3        50%  4 12 8  resting

    ..396.....
    ..38......
    1-9 afloat, in ninths of the fullest cell's 8   x beached   # land

    After 10 steps and 3 recuts: 24 afloat, 0 beached, 0 out of area

    """
}

test "there's no rest before the first recut, and no recut need follow a rest" with scenarios {
  arguments = "sea.json --particles 24 --steps 12 --seed 1 --nodes 2 --threshold 50 --rest 1"
  expect drift(channel(columns: 6, east_m: 3000), arguments).printed() == """
    step  afloat  beached  out  passed  imbalance  loads
       0      24        0    0      14        17%  14 10
       1      24        0    0       9        59%  5 19   recut to 0%, moving 11
       2      24        0    0       2         0%  12 12  resting
       3      24        0    0       0         0%  12 12
       4      24        0    0       1         9%  13 11
       5      24        0    0       0         9%  13 11
       6      24        0    0       1         0%  12 12
       7      24        0    0       0         0%  12 12
       8      24        0    0       2        17%  14 10
       9      24        0    0       1         9%  13 11
      10      23        0    1       3         5%  12 11
      11      22        0    2       1        19%  13 9
      12      17        0    7       2        42%  12 5

    ....39
    ....59
    1-9 afloat, in ninths of the fullest cell's 6   x beached   # land

    After 12 steps and 1 recut: 17 afloat, 0 beached, 7 out of area

    """
}

test "the longest rest outlasts the run" with scenarios {
  arguments =
    "sea.json --particles 24 --steps 8 --seed 1 --nodes 2 --threshold 50 --rest 1000000000"
  expect drift(channel(columns: 6, east_m: 3000), arguments).printed() == """
    step  afloat  beached  out  passed  imbalance  loads
       0      24        0    0      14        17%  14 10
       1      24        0    0       9        59%  5 19   recut to 0%, moving 11
       2      24        0    0       2         0%  12 12  resting
       3      24        0    0       0         0%  12 12  resting
       4      24        0    0       1         9%  13 11  resting
       5      24        0    0       0         9%  13 11  resting
       6      24        0    0       1         0%  12 12  resting
       7      24        0    0       0         0%  12 12  resting
       8      24        0    0       2        17%  14 10  resting

    ...396
    ...282
    1-9 afloat, in ninths of the fullest cell's 8   x beached   # land

    After 8 steps and 1 recut: 24 afloat, 0 beached, 0 out of area

    """
}

test "particles are searched and beach during a rest" with scenarios {
  sea = Sea {
    ..channel(),
    currents: [[(35, 0), (35, 0), (35, 0), (35, 0), none], List.filled(5, some((25, 0)))],
    searches: [search_of((2000, 0, 3000, 2000), detection: 60, hour: 1)],
  }

  arguments =
    "sea.json --particles 30 --steps 9 --seed 2 --nodes 4 --threshold 25 --rest 2 --box 2x1"
  expect drift(sea, arguments).printed() == """
    step  afloat  beached  out  passed  imbalance  loads
       0      30        0    0      19       167%  10 20 0 0  recut to 7%, moving 22
       1      30        0    0       5        47%  7 5 7 11   resting
       2      30        0    0       9       100%  5 1 9 15   resting
       3      30        0    0       3       114%  4 0 10 16  recut to 7%, moving 11
       4      30        0    0       3        20%  5 7 9 9    resting
       5      27        3    0       6        49%  5 2 10 10  resting
       6      25        5    0       4        76%  3 1 11 10  recut to 12%, moving 12
       7      24        6    0      10       100%  5 1 6 12   resting
       8      22        8    0       3       100%  4 1 6 11   resting
       9      19       11    0       2        90%  3 0 7 9    recut to 6%, moving 7

    ...1x
    ..439
    1-9 afloat, in ninths of the likeliest cell's 35.2%   x beached   # land

    After 9 steps and 4 recuts: 19 afloat, 11 beached, 0 out of area
    Search 1 at step 4: 30.0% chance of success
    Chances now: 61.9% afloat, 38.1% beached, 0.0% out of area
    Box 1: west 3000, south 0, east 5000, north 1000: 45.7%

    """
}

test "one node never recuts, so it never rests" with scenarios {
  arguments = "sea.json --particles 5 --steps 3 --seed 1 --nodes 1 --threshold 0 --rest 2"
  expect drift(channel(), arguments).printed() == """
    step  afloat  beached  out  passed  imbalance  loads
       0       5        0    0       0         0%  5
       1       5        0    0       0         0%  5
       2       5        0    0       0         0%  5
       3       5        0    0       0         0%  5

    ..9.......
    ..6.......
    1-9 afloat, in ninths of the fullest cell's 3   x beached   # land

    After 3 steps and 0 recuts: 5 afloat, 0 beached, 0 out of area

    """
}

test "a recut that was put off is dropped if the loads have evened out" with scenarios {
  arguments = "sea.json --particles 24 --steps 5 --seed 100 --nodes 3 --threshold 20 --rest 2"
  expect history_in(drift(channel(), arguments).printed()) == """
    step  afloat  beached  out  passed  imbalance  loads
       0      24        0    0      16       200%  24 0 0  recut to 0%, moving 16
       1      24        0    0       6        25%  7 7 10  resting
       2      24        0    0       2        38%  7 6 11  resting
       3      23        0    1       2        18%  9 6 8
       4      22        0    2       8       105%  7 0 15  recut to 10%, moving 11
       5      22        0    2       5        50%  2 9 11  resting
    """
}

test "a recut that's dropped begins no rest, so the next step may have one" with scenarios {
  arguments = "sea.json --particles 24 --steps 5 --seed 981 --nodes 3 --threshold 20 --rest 2"
  expect drift(channel(), arguments).printed() == """
    step  afloat  beached  out  passed  imbalance  loads
       0      24        0    0      16       200%  24 0 0  recut to 0%, moving 16
       1      24        0    0       4        25%  10 6 8  resting
       2      23        0    1       4        31%  7 6 10  resting
       3      23        0    1       3        18%  9 5 9
       4      22        0    2       3        50%  9 2 11  recut to 10%, moving 11
       5      22        0    2       5        37%  3 9 10  resting

    .366......
    .892......
    1-9 afloat, in ninths of the fullest cell's 6   x beached   # land

    After 5 steps and 2 recuts: 22 afloat, 0 beached, 2 out of area

    """
}

test "a recut that was put off is skipped if it wouldn't lighten the busiest node" with scenarios {
  arguments = "sea.json --particles 4 --steps 5 --seed 62 --nodes 3 --threshold 20 --rest 2"
  expect history_in(drift(channel(), arguments).printed()) == """
    step  afloat  beached  out  passed  imbalance  loads
       0       4        0    0       2       200%  4 0 0  recut to 50%, moving 3
       1       4        0    0       1       125%  1 0 3  resting
       2       4        0    0       1       200%  0 0 4  resting
       3       4        0    0       2        50%  0 2 2
       4       4        0    0       1       125%  0 1 3  recut to 50%, moving 1
       5       4        0    0       0        50%  1 1 2  resting
    """
}
