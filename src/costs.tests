import ./notation

test "a firing takes a cycle for each sample on each port, unless its node says otherwise" {
  graph = notation.parse("""
    aerial = antenna
    fork = split
    resample = lowpass taps=10 cutoff=0.1 up=3 down=2
    tuned = lowpass taps=10 cutoff=0.1 cycles=7
    join = block in=3,2,5 out=5
    aerial -> fork -> resample -> join
    fork -> tuned -> join -> join initial 5*0
    """)
  expect List.filled_by(5, node => cycles(graph, node)) == [1, 3, 35, 7, 15]
}
