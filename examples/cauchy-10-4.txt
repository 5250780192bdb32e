# A Cauchy code over GF(2^8), with 10 data shards and 4 parity shards.
 71 167 122 186 173 157 221 152  61 170
167  71 186 122 157 173 152 221 170  61
122 186  71 167 221 152 173 157  93 150
186 122 167  71 152 221 157 173 150  93
