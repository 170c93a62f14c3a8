From: Cy Novak <cy@home.example>
To: repairs@oakhouse.example
Date: Thu, 7 Jan 2027 11:00:00 +0000
Message-ID: <6@home.example>
Subject: Stair light

The light on the second floor is out.
