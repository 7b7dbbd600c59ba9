stet 56 sha384:658c0ceddce032c2ec93ad0d6c2df790ca35b82e3f3ce2910de0543e517042ed50e513aa28f6096ac7d51be6bb79e9c1

// The sites that the page may load from or send to. It checks each address against this as it runs (stet doc NEEDS, Pages).
limits site
  may connect to self
  // Only one module reaches the saved night, and only the forms that warn of it may replace that.
  only site/src/state may use Storage
  only site/src/night_file may use site/src/state.open_saved
  only site/src/night_dialogs may use site/src/state.begin_night

ui site/
