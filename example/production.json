{
  "addresses": ["10.1.0.0/16", "*.main.example"],
  "services": [
    {"name": "Sign-in", "tier": 1, "target": "30m", "depends_on": ["dc-01"]},
    {"name": "Patient records", "tier": 1, "target": "2h", "start_time": "15m",
     "depends_on": ["Sign-in", "ehr-app"]},
    {"name": "Lab results", "tier": 1, "target": "2h",
     "depends_on": ["Patient records", "lis-01"]},
    {"name": "Pharmacy", "tier": 1, "target": "4h", "depends_on": ["Patient records", "rx-01"]},
    {"name": "Imaging", "tier": 2, "target": "4h", "depends_on": ["Sign-in", "pacs-01"]},
    {"name": "Patient portal", "tier": 3, "target": "1d",
     "depends_on": ["Patient records", "web-01"]},
    {"name": "Billing", "tier": 3, "depends_on": ["Sign-in", "bill-db", "hl7-01"]},
    {"name": "Intranet", "tier": 4, "depends_on": ["web-02"]}
  ],
  "systems": [
    {"name": "dc-01", "role": "directory", "version": "2022", "max_backup_age": "1h"},
    {"name": "ehr-db", "role": "records-database", "version": "15.4", "also_accepts": ["15.5"],
     "max_backup_age": "15m", "capacity": {"cpus": 32, "memory_gb": 256},
     "addresses": ["10.1.4.7"], "depends_on": ["dc-01"]},
    {"name": "ehr-app", "role": "records-app", "version": "2026.2", "max_servers": 3,
     "capacity": {"cpus": 48, "memory_gb": 192}, "depends_on": ["ehr-db"]},
    {"name": "hl7-01", "role": "interface-engine", "version": "4.5", "depends_on": ["ehr-db"]},
    {"name": "lis-01", "role": "lab", "version": "9.1", "depends_on": ["hl7-01"]},
    {"name": "rx-01", "role": "dispensing", "version": "3.0", "depends_on": ["hl7-01"]},
    {"name": "pacs-01", "role": "image-archive", "version": "12", "max_backup_age": "1d",
     "capacity": {"storage_tb": 80}},
    {"name": "bill-db", "role": "billing-database", "version": "2022", "max_backup_age": "1d"},
    {"name": "web-01", "role": "web", "version": "1.26", "capacity": {"cpus": 4, "memory_gb": 16}},
    {"name": "web-02", "role": "web", "version": "1.26", "capacity": {"cpus": 4, "memory_gb": 8}}
  ]
}
