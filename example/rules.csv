from,to
/about.html,/company/about
/company/about,/about#team
/blog/*,/news/*
/launch,/blog/launch
/promo,/news/?from=promo
/jobs,/careers
/faq,/help
/help,/faq
