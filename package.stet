stet 55 sha384:26ddffcae810c9e652173bd82c143449b901fbec22662ef3d37be99e9c436ea6b13803723d2f2c6d0cbd96cded67af8a

// All that this program may access. If its code needs more, stet check says what to add.
limits src/main.stet
  may listen on ($HOST or 127.0.0.1):($PORT or 8080)
  may read $BACKUP_SENT
  // `including` lets an operator link a subfolder to another disk, which they name in MORE_DATA.
  may edit ($DATA or data) including $MORE_DATA
  // All that a stream sends has to be paced, and only src/transfer does that.
  only src/transfer may use http.Stream.send, http.Stream.send_with, http.Stream.send_file
  only src/transfer may use http.Stream.respond, http.Stream.start, http.Stream.start_response
  only src/transfer may use http.Stream.start_sized, http.Stream.start_download
  only src/transfer may use http.Stream.start_download_range
  only src/transfer may use http.BodyWriter.add, http.BodyWriter.add_now
  // Only retry replies, which hold nothing from the request, go without the usual headers.
  only src/retry may use http.any_response
  only src/transfer may use src/retry.reply
  nobody may use saved_state.Tx.skip_proof
