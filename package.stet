stet 55 sha384:26ddffcae810c9e652173bd82c143449b901fbec22662ef3d37be99e9c436ea6b13803723d2f2c6d0cbd96cded67af8a

// The game may reach no host and run no other program.
limits src/main.stet
  may run nothing

  // It edits only a street's FILE and FILE.lock, but a limit can't name a file beside another.
  may edit anything
  only src/main, src/street_file may use ports
  only src/street_file may use files except files.read

  // The method and the hints can't make the hidden plumbing for themselves, or get more duets.
  only src/session may use src/buildings.plumbing_of
  only src/session may use src/game.Game.new
  only src/game may use src/choir.Choir.new
