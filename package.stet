stet 55 sha384:26ddffcae810c9e652173bd82c143449b901fbec22662ef3d37be99e9c436ea6b13803723d2f2c6d0cbd96cded67af8a

// All that this program may access. If its code needs more, stet check says what to add.
limits src/main.stet
  // A stack file may be in any folder, and may name any program.
  may read anything
  may run anything
  // Only the scratch folders are written. Check can't tell that, and warns (see README.md).
  may edit $TMPDIR, /tmp
  // Port 0 is for the abstract sockets that reserve ports, whose names can't be given by a pattern.
  may listen on 127.0.0.1:anything, anything:0
  may connect to 127.0.0.1
  only src/processes may use exec.any_program, exec.any_env
  only src/ports may use net.any_named_socket, Sockets
  only src/probes may use system.any_path
