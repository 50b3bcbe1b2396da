{
  "products": {
    "desktop": {"ships": ["widgets 4.2"], "builds_with": ["packer 9.0"]},
    "sdk": {"ships": ["squeeze 1.3", "packer 9.0"]}
  },
  "components": {
    "widgets 4.2": {
      "license": "GPL-3.0-only OR MIT",
      "copyrights": ["Copyright 2019 Ann Lee", "Copyright 2024 Widget Works"],
      "ships": ["squeeze 1.3"]
    },
    "squeeze 1.3": {
      "license": "(Apache-2.0 OR MIT) AND Zlib",
      "copyrights": ["Copyright 2021 Bo Chen"],
      "texts": {"MIT": "Permission is hereby granted,\n  free of charge, ..."}
    },
    "packer 9.0": {"license": "GPL-3.0-only"}
  },
  "texts": {
    "MIT": "Permission is hereby granted, free of charge, ...",
    "Zlib": "This software is provided 'as-is', ..."
  }
}
