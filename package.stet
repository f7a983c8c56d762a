stet 55 sha384:26ddffcae810c9e652173bd82c143449b901fbec22662ef3d37be99e9c436ea6b13803723d2f2c6d0cbd96cded67af8a

limits src/main.stet
  may read $SURVEY_FOLDER, $SURVEY_LOOKUP_ROOT, /dev/stdout, /dev/stderr
  may edit $--record, $--unsurveyed
  may run /proc/self/exe --as-helper -- *
  only src/helper, src/lookup, src/notices, src/record, src/unsurveyed may use files.read
  only src/record, src/unsurveyed may use files except files.read
  only src/lookup may use system.any_path
  only src/lookup, src/pool may use programs except Exec.standard_stream
  only src/notices may use Exec.standard_stream
