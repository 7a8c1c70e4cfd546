«&êq8ú¶§lÊRÞýë)mÜjÌç‰5¾§œ·ÍŸ|