# Staggered Kiosk Credentials

An HTTP service that spreads the renewal and expiry of an airport's kiosk credentials, so that a
failed renewal can't take out a whole check-in area.
