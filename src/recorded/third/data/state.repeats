±´”¥$ÛGÞ$w„§‰ï<SùWÚv+uXPü|