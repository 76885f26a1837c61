stet 55 sha384:26ddffcae810c9e652173bd82c143449b901fbec22662ef3d37be99e9c436ea6b13803723d2f2c6d0cbd96cded67af8a

// All that this program may access. It changes no file but its own.
limits src/main.stet
  // It follows the recording under any name, and every link in /proc/PID/fd.
  may read anything
  // With --rerun, the first run may print to a nameless file there.
  may edit /dev/shm
  may run $1 *
  only src/reader, src/supervisor may use ProcessControl
  only src/main may use exec.any_program
