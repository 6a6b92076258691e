level 1: b0d4b13c34cc2129
level 2: 7101f29a8f9c1768
level 3: a401315dda1b30d3
level 4: 45e4e642c49cf6f2
level 5: 33f8c6e26e303488
level 6: 0471a728bf2e7d6e
level 7: 7133ea3a3587a834
level 8: 145bf841c14aab88
level 9: 9783e8d019f00008
level 10: 7020d07af93e65a4
level 11: 5d38d24ed8d3b13a
level 12: bd2b1fd67c3663c1
level 13: dc8d1128097c9931
level 14: 100e4deb39d9d3c1
level 15: e9a128d943b41dec
level 16: 753a235e46d04b54
level 17: 6d907ee6db06ce96
level 18: 20b369b05916b55c
level 19: cd1fed091b4c4687
level 20: 4519cc2b029ba7ae
handmade 0: Not sure. Positions tried: 100,044. A higher --limit may tell.
handmade 0: Solved in 23 tilts: down left up right up left up right down left down left up right down left up left up right up left down
handmade 1: Not sure. Positions tried: 100,006. A higher --limit may tell.
handmade 1: Not sure. Positions tried: 4,000,032. A higher --limit may tell.
handmade 2: Solved in 10 tilts: down left up left up right down left up left
handmade 2: Solved in 10 tilts: down left up left up right down left up left
handmade 3: Hopeless. Positions that can be reached: 64,644. None is a win.
handmade 3: Hopeless. Positions that can be reached: 64,644. None is a win.
handmade 4: Not sure. Positions tried: 100,027. A higher --limit may tell.
handmade 4: Solved in 20 tilts: left down right up left down right up right down left up left down left up right down right up
handmade 5: Not sure. Positions tried: 100,051. A higher --limit may tell.
handmade 5: Not sure. Positions tried: 4,000,048. A higher --limit may tell.
handmade 6: Not sure. Positions tried: 100,008. A higher --limit may tell.
handmade 6: Solved in 21 tilts: left up right down left up left down left up left down right down left up left down left up right
handmade 7: Not sure. Positions tried: 100,017. A higher --limit may tell.
handmade 7: Not sure. Positions tried: 4,000,005. A higher --limit may tell.
handmade 8: Not sure. Positions tried: 100,049. A higher --limit may tell.
handmade 8: Solved in 24 tilts: left up right down left up left up right down right up right down left up left up right down right down left up
handmade 9: Not sure. Positions tried: 100,010. A higher --limit may tell.
handmade 9: Not sure. Positions tried: 4,000,009. A higher --limit may tell.
handmade 10: Not sure. Positions tried: 100,054. A higher --limit may tell.
handmade 10: Not sure. Positions tried: 4,000,053. A higher --limit may tell.
handmade 11: Not sure. Positions tried: 100,009. A higher --limit may tell.
handmade 11: Not sure. Positions tried: 4,000,034. A higher --limit may tell.
handmade 12: Not sure. Positions tried: 100,012. A higher --limit may tell.
handmade 12: Not sure. Positions tried: 4,000,022. A higher --limit may tell.
handmade 13: Not sure. Positions tried: 100,004. A higher --limit may tell.
handmade 13: Hopeless. Positions that can be reached: 208,787. None is a win.
handmade 14: Not sure. Positions tried: 100,014. A higher --limit may tell.
handmade 14: Not sure. Positions tried: 4,000,050. A higher --limit may tell.
handmade 15: Not sure. Positions tried: 100,005. A higher --limit may tell.
handmade 15: Not sure. Positions tried: 4,000,043. A higher --limit may tell.
handmade 16: Not sure. Positions tried: 100,020. A higher --limit may tell.
handmade 16: Solved in 24 tilts: left up right down left down left up left up left down left down right up left down right down left down left up
handmade 17: Not sure. Positions tried: 100,045. A higher --limit may tell.
handmade 17: Not sure. Positions tried: 4,000,009. A higher --limit may tell.
handmade 18: Not sure. Positions tried: 100,025. A higher --limit may tell.
handmade 18: Solved in 20 tilts: right up left down left down right up left down right up left up right down right down left down
handmade 19: Not sure. Positions tried: 100,026. A higher --limit may tell.
handmade 19: Not sure. Positions tried: 4,000,034. A higher --limit may tell.
handmade 20: Not sure. Positions tried: 100,024. A higher --limit may tell.
handmade 20: Solved in 21 tilts: up left down right down left up left down right down left down left up left up right down left down
handmade 21: Not sure. Positions tried: 100,048. A higher --limit may tell.
handmade 21: Hopeless. Positions that can be reached: 2,244,063. None is a win.
handmade 22: Solved in 14 tilts: down right up left down right up left down left down right up right
handmade 22: Solved in 14 tilts: down right up left down right up left down left down right up right
handmade 23: Not sure. Positions tried: 100,005. A higher --limit may tell.
handmade 23: Not sure. Positions tried: 4,000,015. A higher --limit may tell.
