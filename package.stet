stet 55 sha384:26ddffcae810c9e652173bd82c143449b901fbec22662ef3d37be99e9c436ea6b13803723d2f2c6d0cbd96cded67af8a

// A fragment may be a link to anywhere, so reading isn't limited. Nothing may be written.
limits src/main.stet
  may read anything
  only src/disk/scan, src/disk/entries, src/disk/layers may use files
