{
  "L-3": {
    "component": "packer 9.0",
    "written": "GPL-3.0-only",
    "means": "GPL-3.0-only OR MIT",
    "reason": "Its README also offers MIT."
  }
}
