stet 55 sha384:26ddffcae810c9e652173bd82c143449b901fbec22662ef3d37be99e9c436ea6b13803723d2f2c6d0cbd96cded67af8a

// All that this program may access. If its code needs more, stet check says what to add.
limits src/main.stet
  // Under `args` alone, a file can be moved into the store but not back to its name. That takes a
  // listed folder that holds both, and they may be anywhere. Check warns that it can't trace the
  // folders that loaded files are in, but `/` covers them.
  may edit args, /

  // A load or a build looks for a store among the folders above its files.
  may read .
