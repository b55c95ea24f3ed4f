GF(2^8), shards of 1400: 5679d8c106c3d70f
GF(2^8), shards of 65536: aeb2babb591e8e76
GF(2^8), shards of 1048576: 204027524cb20a1e
GF(2^8), shards of 64: 662b7803b8a74ffd
GF(2^8), conversion: d64c0fda54fad48b
GF(2^16), shards of 1400: 4ea213262b21c01d
GF(2^16), shards of 65536: 083873c09aaf997d
GF(2^16), shards of 1048576: 259714b7675494ed
GF(2^16), shards of 64: c68db20795db9952
GF(2^16), conversion: 99b5b0f4b289fed7
GF(2^32), shards of 1400: d3bca307b636dfd6
GF(2^32), shards of 65536: 2c16735bc558f701
GF(2^32), shards of 1048576: c6b5ec54c8bd3935
GF(2^32), shards of 64: 298fa62a50dccfd0
GF(2^32), conversion: 74c511914fb785ed
GF(2^64), shards of 1400: cdda3cc25d9d72de
GF(2^64), shards of 65536: 63d80e19bd84297e
GF(2^64), shards of 1048576: b5c77153b7dcbe8e
GF(2^64), shards of 64: 68f525a4b3b820d9
GF(2^64), conversion: 706bf08d027733e6
