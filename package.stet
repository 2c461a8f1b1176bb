stet 55 sha384:26ddffcae810c9e652173bd82c143449b901fbec22662ef3d37be99e9c436ea6b13803723d2f2c6d0cbd96cded67af8a

folder src/model restricted
folder src/journal trusted
folder src/technician trusted

// All that this program may access.
limits src/main.stet
  may edit $1
  may read /dev/stdin
  only src/journal/ may use files except files.read
