{
  "prefer": ["MIT", "BSD-3-Clause", "Zlib", "Apache-2.0"],
  "forbid": ["GPL-3.0-only", "AGPL-3.0-only"]
}
