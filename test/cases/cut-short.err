admit: must be JSON, but ends too soon
exit 1
