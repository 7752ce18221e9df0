# sh service SECONDS: a service that needs that long after SIGTERM to save its work. It adds its
# process id to ./services and each SIGTERM to ./signals, and makes ./saved if it isn't killed first.
trap 'echo TERM >> signals; is_stopping=1' TERM
is_stopping=
echo $$ >> services
echo 10 > "$STANDBY_POSITION_FILE"
until [ $is_stopping ]; do sleep 0.1; done
until sleep "$1"; do :; done  # A second SIGTERM may end the sleep, but doesn't shorten the save.
touch saved
