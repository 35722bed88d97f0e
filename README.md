# standby

Says whether a hospital network's standby site could cope if production were lost.
