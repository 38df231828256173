test is_among_devices {
  "/dev/tty"            => true
  "/dev/fd/3"           => true
  "/dev/shm/out"        => false
  "/dev//shm/out"       => false
  "/dev/../home/me/out" => false
  "/devices/out"        => false
}
