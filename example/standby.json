{
  "outside": ["*.labvendor.example"],
  "systems": [
    {"name": "dr-san", "role": "storage", "version": "7", "start_time": "10m",
     "addresses": ["10.2.0.10"]},
    {"name": "dr-auth", "role": "Directory", "version": "2022", "backup_age": "5m",
     "start_time": "10m", "addresses": ["auth.standby.example"]},
    {"name": "dr-sql-a", "role": "records-database", "version": "15.5", "backup_age": "2m",
     "start_time": "45m", "capacity": {"cpus": 32, "memory_gb": 256}, "addresses": ["10.2.4.7"],
     "depends_on": ["dr-san"]},
    {"name": "dr-vm-11", "role": "records-app", "version": "2026.2", "start_time": "15m",
     "capacity": {"cpus": 24, "memory_gb": 96}, "depends_on": ["10.2.4.7:5432"]},
    {"name": "dr-vm-12", "role": "records-app", "version": "2026.2", "start_time": "20m",
     "capacity": {"cpus": 24, "memory_gb": 96}, "depends_on": ["10.2.4.7:5432"]},
    {"name": "dr-link", "role": "interface-engine", "version": "4.5", "start_time": "10m",
     "depends_on": ["postgres://10.1.4.7:5432/records", "ldaps://auth.standby.example"]},
    {"name": "dr-lab", "role": "lab", "version": "9.1", "start_time": "15m",
     "depends_on": ["https://api.labvendor.example/v2"]},
    {"name": "dr-images", "role": "image-archive", "version": "12", "backup_age": "6h",
     "start_time": "5h", "capacity": {"storage_tb": 100}, "depends_on": ["10.2.0.10"]},
    {"name": "dr-sql-b", "role": "billing-database", "version": "2019", "backup_age": "9d",
     "start_time": "2h"},
    {"name": "dr-www", "role": "web", "version": "1.26", "start_time": "5m",
     "capacity": {"cpus": 8, "memory_gb": 32}}
  ]
}
