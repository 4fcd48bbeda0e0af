phi,psi,class
65.2,27.2,general
-57.2,-56.7,general
-129.8,163.9,general
-130.2,135.9,general
-106.9,18.1,general
73.9,14.6,general
-88.5,-4.2,general
-69.0,-36.9,general
-73.8,-28.0,general
-119.6,141.8,general
-57.5,-38.0,general
59.1,29.0,general
-62.8,118.6,general
-66.4,116.3,general
-49.9,-38.6,general
-62.7,-54.8,general
-105.1,1.1,general
-88.8,147.0,general
-64.2,-43.4,general
-118.7,1.4,general
-134.1,143.3,general
-64.3,-45.8,general
-70.8,176.4,general
-52.4,-51.7,general
-148.9,143.7,general
-125.2,150.9,general
-94.4,120.2,general
-58.2,-56.5,general
-61.5,164.8,general
-66.2,-45.3,general
-60.6,-46.1,general
-110.9,124.6,general
-57.6,-50.9,general
-101.4,135.8,general
-64.4,-44.1,general
78.0,17.3,general
-63.5,-27.1,general
-58.7,-33.4,general
-44.1,-28.1,general
-56.7,-44.1,general
-120.5,129.3,general
-55.5,-44.8,general
-69.5,111.0,general
-56.8,122.9,general
-84.6,8.5,general
-56.9,-40.5,general
-57.9,155.3,general
-96.3,-2.8,general
61.2,47.8,general
-69.0,-19.5,general
-61.3,-42.3,general
-54.8,-40.5,general
-73.6,119.7,general
63.2,42.5,general
-71.2,-43.1,general
-70.1,132.2,general
-89.5,-7.2,general
-65.9,-38.2,general
-119.5,146.1,general
-62.4,-36.8,general
-136.8,146.5,general
-109.8,173.1,general
60.6,21.9,general
-125.7,136.9,general
-97.4,-2.7,general
-60.8,-50.5,general
-95.8,119.0,general
-56.3,-46.8,general
-64.3,-44.6,general
-57.4,-55.5,general
-69.9,-35.4,general
-113.1,159.1,general
-64.4,-33.6,general
-72.3,94.4,general
-69.3,-41.7,general
-87.7,-21.3,general
-60.9,-41.0,general
-85.6,117.1,general
-91.0,133.4,general
-70.1,126.1,general
-113.9,16.3,general
-70.9,-38.8,general
69.8,-0.6,general
-70.3,153.9,general
-121.2,157.4,general
-96.8,119.4,general
-59.5,149.3,general
68.3,34.2,general
-50.2,-40.9,general
58.9,30.8,general
-61.8,-30.9,general
-142.6,153.0,general
-79.6,-37.0,general
-57.1,151.1,general
-121.9,176.7,general
-92.4,-17.6,general
64.7,15.0,general
-64.6,-40.3,general
-110.7,127.5,general
-140.3,146.1,general
-91.2,118.4,general
-74.9,-19.9,general
-78.1,123.7,general
-65.6,163.2,general
-108.6,-24.6,general
-97.7,132.8,general
-98.5,114.1,general
-41.8,141.6,general
-154.1,124.0,general
-51.7,156.0,general
-62.3,165.4,general
-107.0,164.4,general
-68.7,-44.1,general
-70.2,-41.3,general
-60.3,-44.2,general
-76.3,-32.6,general
-119.3,117.1,general
-128.0,152.6,general
-112.0,136.9,general
-59.5,163.5,general
-81.6,158.4,general
-64.1,136.1,general
-68.8,-32.5,general
-54.1,-46.7,general
53.7,51.3,general
-116.4,21.1,general
-67.8,-46.5,general
-113.1,132.3,general
-73.3,164.4,general
-74.3,131.9,general
-55.0,152.1,general
-116.7,7.3,general
-74.5,135.0,general
-67.9,-37.5,general
-59.7,-45.0,general
-75.6,154.4,general
-56.2,-42.0,general
-68.4,-36.4,general
-57.5,133.3,general
-103.9,126.3,general
-62.7,-37.0,general
-133.2,154.0,general
-65.9,169.7,general
-150.2,166.7,general
-51.5,-61.5,general
-138.0,102.6,general
-67.9,112.7,general
-103.6,5.5,general
-70.5,-45.8,general
-95.4,2.1,general
55.1,49.5,general
-57.1,176.0,general
-56.6,-44.5,general
-61.0,-40.2,general
-80.7,152.8,general
-59.5,-51.0,general
-65.6,-43.9,general
-60.2,-45.3,general
-61.5,-37.1,general
-88.0,3.9,general
-62.4,-31.4,general
-71.3,-27.2,general
-54.6,-34.8,general
-86.6,-15.8,general
-109.8,121.4,general
-76.5,135.1,general
53.2,49.5,general
-135.5,174.0,general
-141.2,132.6,general
81.1,9.5,general
-103.6,11.2,general
-45.2,-36.2,general
-53.2,-52.5,general
-59.7,147.3,general
-62.8,142.4,general
-84.1,-4.3,general
-75.3,150.8,general
-79.3,137.6,general
-71.9,-35.5,general
-65.5,-40.6,general
-51.7,-56.1,general
-137.0,109.7,general
-66.7,-39.6,general
-59.2,-40.8,general
-61.5,-35.3,general
-92.7,99.6,general
-164.6,149.6,general
-52.8,-39.0,general
-115.2,153.5,general
-69.7,-34.4,general
-79.9,-36.4,general
-136.1,145.3,general
-60.1,140.5,general
-129.2,115.7,general
-67.5,-41.0,general
-71.8,-42.2,general
-121.5,110.5,general
-63.4,-18.6,general
-60.4,124.1,general
-61.9,-39.1,general
-132.4,138.5,general
83.2,5.4,general
-90.7,2.5,general
-70.7,132.0,general
-78.3,138.6,general
-91.1,-19.9,general
-97.6,150.7,general
-58.9,-47.4,general
-69.8,-39.8,general
-108.1,128.9,general
-74.7,119.7,general
-101.3,4.7,general
-88.3,0.7,general
-82.0,1.5,general
-124.5,149.6,general
-110.9,125.5,general
-142.6,113.3,general
-124.8,150.9,general
-68.5,145.4,general
-64.9,154.7,general
-63.4,-28.9,general
-69.8,-34.9,general
-53.6,142.4,general
-57.4,-36.5,general
-69.7,-14.0,general
-75.9,130.7,general
-62.6,137.6,general
-47.4,-55.4,general
-67.1,-55.2,general
-127.2,119.2,general
-62.4,-39.6,general
-102.0,151.8,general
-124.6,31.1,general
-102.5,4.1,general
-61.6,-33.1,general
-45.6,158.0,general
-90.4,138.5,general
-94.9,-3.7,general
-154.7,144.5,general
-129.1,112.6,general
-55.1,-45.3,general
-59.1,-38.8,general
-141.5,127.2,general
-82.5,94.1,general
-66.6,-47.3,general
-66.8,-28.8,general
-74.8,-21.4,general
-54.6,-52.2,general
-61.6,-50.3,general
-131.1,40.9,general
-96.7,146.4,general
-70.2,-24.8,general
-75.4,-61.2,general
-114.8,131.0,general
-136.5,130.7,general
-85.7,-17.1,general
-78.2,-44.4,general
-72.3,132.8,general
-60.0,144.2,general
-59.2,131.9,general
-56.6,153.7,general
-62.5,-37.1,general
-69.8,-32.6,general
-64.3,-43.3,general
-140.0,140.8,general
-59.9,152.7,general
-116.2,36.9,general
-141.4,142.4,general
-62.4,-33.0,general
-105.9,154.4,general
-63.9,-40.1,general
-91.8,125.9,general
-120.1,157.5,general
-98.5,4.2,general
-62.9,-61.8,general
-69.9,140.9,general
-52.9,-66.2,general
-147.6,134.8,general
-64.6,-48.5,general
-83.8,151.4,general
-141.7,140.2,general
-104.3,48.9,general
-93.4,112.2,general
-110.3,132.8,general
-135.6,128.7,general
71.7,19.1,general
-117.0,109.4,general
-83.9,-22.4,general
-68.2,-48.8,general
-132.6,23.5,general
-88.2,165.3,general
-143.9,159.8,general
-55.0,126.8,general
-124.7,142.4,general
-61.0,-6.5,general
-107.3,-7.5,general
-59.9,-50.0,general
-68.8,-43.3,general
-72.6,146.2,general
-55.0,-45.0,general
-103.0,138.0,general
-56.1,-51.0,general
-77.3,129.8,general
-66.2,-43.2,general
-58.6,-53.7,general
-135.8,145.9,general
-133.3,136.1,general
-61.1,140.5,general
-58.8,-56.4,general
-67.4,-42.4,general
-79.2,135.9,general
-69.6,-33.0,general
-83.7,-3.2,general
-85.7,111.9,general
-117.3,127.9,general
-63.1,-42.3,general
-62.2,-47.7,general
-73.6,-26.4,general
-58.7,-49.3,general
-130.0,142.6,general
70.1,40.8,general
-94.8,159.2,general
-58.2,-37.5,general
-60.0,-53.0,general
-68.6,146.5,general
-65.0,157.5,general
-69.7,-42.6,general
-56.8,-43.9,general
-63.5,151.0,general
-143.9,120.8,general
-113.2,127.5,general
-62.6,143.3,general
-61.7,-52.1,general
-41.2,131.8,general
-149.8,-176.7,general
-111.6,157.0,general
-53.1,-46.7,general
-98.5,108.5,general
-64.5,-63.6,general
-136.6,144.8,general
-75.6,-48.9,general
-56.6,-61.3,general
-83.1,-17.7,general
-76.2,-40.8,general
-81.0,148.4,general
-117.4,124.4,general
-59.2,-41.5,general
-106.6,15.1,general
-80.6,175.0,general
-127.2,149.7,general
60.4,31.1,general
-135.1,155.6,general
-66.5,154.4,general
-113.0,131.6,general
-69.3,134.0,general
-142.8,125.3,general
-129.2,160.4,general
-69.9,-35.6,general
-62.3,-35.1,general
-110.9,-0.3,general
-69.0,-40.9,general
-51.7,-33.2,general
-64.7,134.3,general
-58.3,-40.7,general
-72.3,-18.4,general
-113.5,125.9,general
-61.1,-50.7,general
-59.9,-38.6,general
-63.2,-36.0,general
-113.3,121.7,general
-116.7,14.6,general
-61.2,140.8,general
-72.0,162.7,general
-135.7,135.5,general
-47.0,-50.7,general
-72.6,145.5,general
-80.4,145.3,general
-112.3,146.3,general
-71.1,100.8,general
-57.0,-34.5,general
-110.7,128.5,general
-61.5,-47.0,general
-122.5,111.7,general
-62.5,-44.6,general
-99.9,118.4,general
-51.7,-49.0,general
-47.6,117.6,general
-109.4,115.8,general
-64.0,-35.3,general
-68.2,-44.4,general
-49.8,147.6,general
-65.6,-34.5,general
55.2,29.7,general
-56.6,-43.6,general
47.9,53.2,general
-58.8,145.0,general
-85.8,3.1,general
-99.6,152.6,general
-65.4,-44.7,general
-86.2,160.4,general
60.2,32.9,general
-66.5,-25.9,general
-93.8,153.5,general
-79.2,132.2,general
-58.3,-44.6,general
-100.3,106.8,general
-65.4,143.2,general
-53.8,-46.3,general
-63.8,137.9,general
-133.9,119.0,general
-85.3,17.1,general
-70.9,125.2,general
-63.9,-35.6,general
-60.8,-31.7,general
-100.7,166.9,general
-54.1,-50.3,general
-126.0,166.9,general
-66.4,150.3,general
-68.0,150.1,general
-114.6,147.9,general
-51.8,-41.2,general
-129.5,128.6,general
-25.8,120.1,general
-64.1,-38.1,general
-99.3,-15.0,general
-67.6,-26.4,general
49.2,53.3,general
-72.8,-38.7,general
-65.6,-43.4,general
-101.4,-7.9,general
-60.5,-36.3,general
-132.2,146.6,general
-64.4,-37.1,general
-137.5,146.1,general
-61.2,-44.4,general
-66.4,-26.4,general
-104.1,58.0,general
-62.7,143.4,general
-71.7,-41.0,general
-88.4,118.9,general
-56.7,169.9,general
-65.9,137.1,general
-144.6,142.7,general
-61.2,-57.4,general
-73.8,167.3,general
-63.7,-43.4,general
-54.9,-39.8,general
47.9,50.7,general
-91.3,89.4,general
-70.1,148.5,general
-71.4,168.5,general
-64.4,150.9,general
-71.6,-40.5,general
60.0,49.4,general
-78.4,159.1,general
-58.3,-51.6,general
-129.8,127.8,general
-79.3,149.3,general
-135.7,118.2,general
-63.9,127.9,general
-115.6,132.1,general
-140.0,140.9,general
-65.8,-27.4,general
-49.6,137.2,general
-65.0,134.4,general
-97.3,109.2,general
-65.1,-48.3,general
-90.7,-25.5,general
-64.6,-43.2,general
-56.0,-62.0,general
-62.6,-47.3,general
-124.9,145.6,general
-115.7,3.3,general
-63.1,-41.2,general
-64.3,-26.5,general
-99.5,103.0,general
-170.5,155.8,general
-83.1,81.1,general
-134.5,124.4,general
-58.0,150.7,general
-64.8,150.5,general
-104.6,151.2,general
-60.6,-36.8,general
-79.5,132.1,general
-163.6,-179.2,general
-125.2,134.7,general
-78.0,-43.3,general
-85.8,138.7,general
-66.8,-42.7,general
-61.9,-51.8,general
-127.5,117.1,general
-96.0,12.0,general
-64.0,-26.9,general
-64.9,-52.7,general
-85.0,-21.4,general
-56.2,-56.9,general
-102.0,123.7,general
-111.1,-9.0,general
-62.1,-62.6,general
-58.9,-44.0,general
-109.7,177.7,general
-57.8,-49.7,general
-70.8,149.7,general
-134.4,-177.0,general
-68.5,160.5,general
-117.8,123.4,general
-146.5,143.1,general
-138.0,150.8,general
-69.8,-21.3,general
-72.4,-27.9,general
-101.9,141.6,general
-81.3,-21.1,general
-67.1,140.1,general
-147.6,141.1,general
-61.8,168.6,general
-60.3,-49.0,general
-55.8,-65.9,general
-116.5,119.1,general
-69.5,-50.6,general
-66.9,-35.2,general
-62.5,-43.0,general
-58.1,-32.1,general
-118.6,109.8,general
-70.0,141.8,general
-66.0,-38.1,general
-66.1,-17.5,general
57.1,27.2,general
-73.1,-12.3,general
-75.6,-37.4,general
-95.5,-25.7,general
-75.3,149.3,general
-76.8,144.8,general
-82.6,87.8,general
-89.1,2.6,general
-59.8,-26.3,general
-111.6,137.9,general
-56.7,-47.2,general
-66.9,152.5,general
-81.9,88.5,general
-137.6,169.0,general
-66.8,155.4,general
-148.1,149.7,general
-81.9,176.0,general
-72.5,-16.4,general
-103.2,166.8,general
-136.2,141.0,general
-64.6,-29.7,general
-122.1,134.4,general
-73.6,122.8,general
-88.9,92.0,general
-142.7,154.1,general
-76.4,121.4,general
-67.1,-43.0,general
-95.4,132.7,general
-100.5,121.1,general
-67.5,145.1,general
-131.1,156.4,general
-118.6,101.7,general
-71.6,-42.4,general
-139.3,133.7,general
-48.8,142.5,general
-58.7,-33.7,general
-91.3,-1.3,general
-63.4,-38.2,general
-114.1,153.0,general
-95.8,-25.5,general
-117.8,146.9,general
-141.4,166.0,general
-65.4,-47.6,general
-58.1,-32.8,general
-156.4,139.6,general
-69.0,-40.4,general
-60.5,-48.7,general
-95.5,0.1,general
-54.8,-46.7,general
-69.4,122.7,general
-59.8,-44.8,general
-73.4,-38.0,general
-100.1,136.2,general
-145.6,165.6,general
-57.5,149.6,general
-113.0,110.1,general
61.4,21.7,general
-79.3,132.1,general
-119.5,109.6,general
-84.4,-23.8,general
-56.4,131.2,general
-59.0,-47.5,general
-56.0,-43.8,general
-84.2,-18.0,general
-87.6,-11.1,general
-72.7,-0.8,general
-60.8,-40.3,general
-64.0,-45.2,general
-62.9,-39.7,general
-118.7,115.4,general
-52.2,-45.4,general
-82.8,-37.3,general
-65.9,-48.2,general
-145.7,161.5,general
-83.7,133.9,general
-67.7,-31.8,general
-119.5,128.8,general
-100.3,-9.5,general
-57.9,-64.8,general
-131.3,139.1,general
-85.2,-21.0,general
-100.2,4.2,general
-132.9,-179.2,general
-69.4,148.5,general
-60.1,-51.4,general
-51.3,-44.9,general
-57.2,-49.1,general
-136.7,164.6,general
-63.4,-37.7,general
-83.0,-39.5,general
-58.8,-49.0,general
-56.6,-44.4,general
-70.8,-37.1,general
-56.1,-53.2,general
-66.9,166.7,general
-118.1,126.0,general
-113.7,77.8,general
-76.0,174.6,general
-55.5,-42.3,general
-133.2,119.1,general
-86.9,-24.4,general
-68.6,-42.4,general
-111.7,147.0,general
-63.8,-43.0,general
-112.9,24.7,general
-75.7,-35.7,general
-76.9,-18.5,general
-125.5,153.4,general
-61.3,-54.5,general
-74.9,145.8,general
-96.6,121.8,general
-76.6,-36.1,general
-80.6,127.9,general
-62.3,-41.5,general
-90.8,-5.9,general
-85.1,139.3,general
63.5,12.2,general
-153.8,143.3,general
-74.0,170.1,general
-78.4,-36.4,general
-56.8,-51.6,general
-116.2,141.6,general
-75.2,-44.2,general
-139.4,141.4,general
-129.1,105.5,general
-66.0,-46.8,general
-56.3,-43.3,general
-141.8,143.4,general
-84.1,152.9,general
-102.9,127.8,general
-86.6,-19.8,general
-70.9,151.3,general
-135.8,137.0,general
-54.7,-47.1,general
-142.1,155.6,general
-56.5,-32.7,general
-126.8,157.4,general
-94.6,140.3,general
57.6,25.6,general
-72.0,-39.2,general
-108.3,124.9,general
-54.5,-49.0,general
-86.8,127.1,general
-124.3,114.0,general
-104.6,7.5,general
-85.3,-1.5,general
-109.5,0.1,general
-73.1,-21.4,general
-73.1,-38.0,general
-63.2,-47.1,general
-93.6,160.5,general
-122.2,126.6,general
-61.7,141.2,general
-98.0,162.8,general
-52.0,126.3,general
-91.5,-8.9,general
-73.8,-40.0,general
-60.9,-43.1,general
-73.6,-23.1,general
-95.2,110.2,general
-118.8,124.9,general
-81.8,135.3,general
-156.5,160.2,general
-60.3,169.3,general
-87.4,140.4,general
-78.7,151.5,general
-60.0,-34.5,general
-100.5,-14.9,general
-62.0,-51.3,general
-79.8,2.6,general
-112.5,103.1,general
-107.8,0.7,general
-63.8,-23.6,general
-92.5,153.4,general
-69.1,-42.4,general
-140.4,166.2,general
-64.7,-33.0,general
-119.0,29.3,general
-129.7,137.4,general
-117.9,109.4,general
54.1,34.7,general
-38.9,132.0,general
-64.8,-45.1,general
-60.6,-59.5,general
-129.8,159.7,general
-63.5,-36.3,general
-92.2,68.4,general
-68.2,118.9,general
-75.6,-37.3,general
-113.8,133.7,general
-68.0,-33.0,general
80.5,7.5,general
-114.1,101.7,general
-77.0,-50.0,general
-69.3,-35.6,general
-73.8,146.0,general
-99.4,-13.0,general
-60.7,-49.4,general
-70.4,-46.0,general
-116.6,139.0,general
-123.0,138.7,general
-100.4,142.4,general
-116.8,155.2,general
-124.5,164.1,general
-64.5,-46.8,general
-62.0,-27.0,general
-60.9,-51.0,general
-122.3,149.6,general
56.8,42.5,general
-59.0,150.7,general
-43.4,-48.8,general
-126.4,131.6,general
-61.1,-17.7,general
-46.4,-59.5,general
-64.0,-36.5,general
-71.4,-35.4,general
-74.8,145.4,general
-85.9,-6.6,general
-84.9,-14.8,general
79.3,-16.7,general
-132.3,170.5,general
-76.1,-36.3,general
-118.8,126.4,general
-62.2,152.8,general
-111.2,130.9,general
-62.3,-48.4,general
-68.6,14.4,general
-93.7,-178.6,general
-69.9,148.7,general
-130.3,130.4,general
-66.7,-21.7,general
-135.1,118.3,general
-57.2,-51.7,general
-80.7,131.0,general
-50.7,136.8,general
-121.3,86.4,general
-73.2,-23.5,general
-62.9,-38.5,general
-100.9,124.5,general
-61.9,-58.1,general
-102.3,4.1,general
-144.2,110.6,general
-53.6,-50.2,general
-81.9,-20.3,general
-87.8,110.3,general
-83.6,142.1,general
-67.2,-178.3,general
-82.8,147.5,general
-87.5,76.7,general
-51.7,146.5,general
-62.9,-39.5,general
-69.8,-29.3,general
-73.2,139.0,general
-106.9,128.2,general
-116.9,152.1,general
-107.6,114.9,general
-65.1,-41.9,general
-136.8,137.3,general
-134.5,158.7,general
-116.0,125.6,general
65.8,22.1,general
-70.4,172.3,general
-54.0,-59.6,general
-134.4,115.0,general
-137.5,169.8,general
-89.2,140.6,general
-109.4,13.3,general
-60.0,-57.7,general
-74.7,-25.3,general
-84.6,134.7,general
-77.8,-29.7,general
-68.1,140.2,general
-48.2,-36.0,general
-57.1,-34.8,general
-70.8,125.5,general
-70.5,141.1,general
-32.9,138.0,general
-130.3,131.6,general
-77.3,159.8,general
-69.2,-51.9,general
-110.8,113.4,general
-113.7,126.1,general
-79.8,-33.8,general
-70.1,121.2,general
-114.9,167.2,general
-66.8,157.2,general
-88.6,-12.7,general
-52.4,-54.7,general
-87.3,-7.5,general
-60.8,-45.5,general
-59.5,165.7,general
-66.4,-53.1,general
-118.7,158.6,general
-55.4,-48.2,general
-129.2,158.1,general
-52.3,121.6,general
-101.2,74.7,general
-51.8,-40.5,general
-61.8,-47.8,general
-69.7,-22.9,general
-58.5,-31.7,general
-70.0,-42.2,general
-134.4,142.8,general
-60.3,-48.4,general
-78.0,-42.1,general
-94.1,6.9,general
-71.0,-28.6,general
-127.2,155.2,general
-77.0,-42.1,general
-62.8,176.2,general
-66.7,-31.8,general
-79.9,-33.8,general
-56.0,-47.9,general
-66.0,-41.1,general
-62.5,-49.0,general
-71.7,168.3,general
-139.7,134.6,general
-56.3,-40.2,general
-61.1,-46.4,general
-67.5,-30.6,general
-130.4,130.9,general
-64.8,-44.4,general
-84.8,123.5,general
-108.7,11.2,general
-57.4,-54.0,general
-105.2,139.7,general
-66.2,-33.1,general
-81.9,149.5,general
-92.8,-2.0,general
-133.5,143.1,general
-45.4,142.4,general
-107.9,116.2,general
-67.9,-38.4,general
-89.5,130.5,general
-77.5,139.7,general
-160.9,179.4,general
-86.2,157.6,general
-53.6,-52.8,general
-67.3,-45.5,general
-106.3,144.9,general
-128.7,62.2,general
-111.9,142.1,general
-98.4,10.8,general
-105.7,141.0,general
-68.2,121.9,general
-64.6,-44.0,general
-63.4,-17.8,general
-90.6,-0.7,general
-84.7,-21.9,general
-81.4,-7.6,general
-56.3,-59.6,general
-101.4,-4.4,general
-117.1,153.6,general
-156.5,-163.0,general
-70.7,-20.1,general
-62.8,156.5,general
-117.5,135.1,general
-92.7,143.6,general
-108.1,70.9,general
-77.7,-30.2,general
-87.6,13.3,general
-92.4,127.1,general
-62.7,135.2,general
-58.8,-54.6,general
-64.9,136.0,general
-57.7,-53.4,general
-66.4,141.2,general
-58.5,-42.1,general
-78.9,-18.9,general
-164.2,171.2,general
-127.4,144.2,general
-47.5,-33.8,general
-62.2,-40.6,general
-69.8,-43.3,general
-122.4,127.2,general
-167.0,126.0,general
-85.8,-0.4,general
-114.3,122.1,general
-58.2,134.9,general
-58.2,-47.7,general
52.7,50.2,general
-75.4,-11.4,general
-66.4,-39.6,general
-163.7,141.5,general
-82.6,128.2,general
-80.1,-30.3,general
-56.5,124.8,general
-42.5,140.9,general
-134.6,142.0,general
-69.2,-40.9,general
-65.2,-36.7,general
75.4,26.8,general
-50.1,139.3,general
-151.3,121.4,general
-96.5,147.3,general
-134.0,150.2,general
-136.3,137.7,general
-114.4,23.5,general
-55.5,-42.3,general
-98.7,135.4,general
-58.8,-31.6,general
-60.8,-34.4,general
-65.3,124.8,general
-110.9,114.4,general
-73.3,146.9,general
-64.7,161.3,general
-139.0,144.3,general
-65.6,-39.2,general
-127.2,142.5,general
-99.3,3.4,general
-107.6,84.5,general
-56.2,-42.8,general
-78.1,-27.3,general
-65.5,-50.0,general
-64.2,-40.7,general
-82.0,-8.2,general
-94.7,2.7,general
-66.7,-19.8,general
61.2,35.2,general
-108.7,125.9,general
55.0,43.8,general
-64.8,-31.3,general
-71.4,-28.5,general
-112.4,139.6,general
-62.9,155.2,general
-96.0,127.5,general
-82.7,128.0,general
-84.2,5.2,general
-104.8,153.2,general
-100.7,11.1,general
-116.9,40.6,general
-63.6,-41.5,general
-60.0,-52.6,general
-93.7,115.9,general
-95.2,62.2,general
-91.8,133.1,general
-71.4,112.8,general
-117.7,124.3,general
-59.8,-41.7,general
-53.0,155.6,general
-52.7,-65.6,general
-72.2,-41.9,general
-70.6,-18.0,general
-131.7,140.0,general
-107.7,136.1,general
-69.7,-37.1,general
-60.0,-45.2,general
-63.1,-48.9,general
-60.6,126.9,general
-144.3,165.7,general
55.2,32.0,general
-49.6,140.2,general
-100.7,110.3,general
-76.3,-22.3,general
-61.5,-38.6,general
-60.2,-23.9,general
-156.1,146.3,general
-102.0,130.0,general
-105.7,125.1,general
-76.8,156.1,general
-77.7,-7.0,general
-105.0,114.7,general
-71.7,-42.7,general
-120.4,144.5,general
-120.8,171.9,general
-50.9,149.8,general
-103.0,8.7,general
-46.1,158.4,general
-95.3,165.0,general
-73.5,127.2,general
-151.3,132.7,general
-67.9,-36.1,general
-65.6,-51.0,general
-58.7,-56.5,general
-76.0,138.1,general
-121.0,160.5,general
-89.9,145.6,general
-78.7,148.7,general
-65.9,-39.5,general
-67.9,148.9,general
-66.7,-34.0,general
-127.3,150.9,general
-106.0,3.8,general
-129.1,10.1,general
-92.6,-18.0,general
-148.6,166.2,general
57.9,18.9,general
-67.2,-50.7,general
-61.3,-57.7,general
-73.9,149.1,general
-54.8,-46.2,general
53.6,50.9,general
-62.2,-49.9,general
-58.8,-55.9,general
-122.4,129.2,general
-145.0,134.4,general
-65.9,-39.2,general
-107.1,8.0,general
-139.3,129.1,general
69.8,36.8,general
-66.5,133.7,general
-65.7,-51.1,general
-59.9,-51.8,general
-67.8,-38.0,general
-50.8,134.6,general
-80.2,150.9,general
-59.5,120.1,general
-66.3,-31.6,general
-109.9,171.2,general
-126.6,103.0,general
-59.8,-34.0,general
-61.2,-42.7,general
-62.1,129.4,general
-99.6,-4.7,general
-67.1,-35.5,general
-129.2,137.8,general
-63.2,-51.1,general
-70.8,124.0,general
-69.0,-44.1,general
-69.1,-172.6,general
-83.5,72.1,general
-74.3,-30.8,general
-105.8,134.8,general
58.3,35.2,general
-112.7,96.9,general
-63.8,-45.2,general
-124.0,138.2,general
-72.6,-30.1,general
60.6,42.2,general
-145.9,152.5,general
-67.9,127.1,general
-95.3,-19.3,general
-152.3,150.2,general
-60.4,-51.1,general
-61.1,-19.3,general
-131.8,129.5,general
-71.2,-39.1,general
-62.3,-44.3,general
-63.6,138.5,general
-85.9,66.3,general
-85.9,-13.7,general
-52.6,141.5,general
-73.5,-32.0,general
-130.1,151.8,general
-64.1,-36.0,general
-59.6,-40.6,general
-68.6,-9.2,general
-61.5,-53.0,general
-121.7,121.7,general
-82.2,135.0,general
-103.6,125.4,general
-63.5,-46.7,general
-78.6,171.2,general
-66.1,-26.1,general
-64.0,-49.3,general
-113.4,148.1,general
-68.9,135.9,general
-59.4,-40.9,general
-69.0,-39.5,general
-82.3,89.0,general
-114.3,116.5,general
-110.6,147.2,general
-54.4,143.0,general
-61.7,137.1,general
56.8,38.9,general
-99.1,140.4,general
-59.7,-49.8,general
-56.5,-34.3,general
-70.1,121.6,general
-93.0,7.4,general
-59.7,-39.4,general
-60.5,135.0,general
-85.2,104.0,general
-81.0,-41.7,general
-132.0,117.4,general
-91.2,148.7,general
-123.3,126.1,general
-64.3,140.7,general
-97.7,-23.3,general
-73.1,159.4,general
-62.6,140.6,general
-61.8,-44.4,general
-63.6,-40.8,general
-63.7,143.1,general
-146.1,164.4,general
-42.0,142.4,general
-66.6,-35.5,general
-51.9,-41.8,general
-71.2,-23.1,general
-83.2,-5.7,general
-67.5,-15.2,general
-94.9,-15.8,general
-51.4,-49.6,general
-101.4,152.3,general
-121.7,132.4,general
-85.6,117.6,general
-110.5,159.0,general
-118.8,176.6,general
-55.7,-42.8,general
-70.5,132.4,general
-60.6,-46.5,general
-100.0,1.3,general
-106.0,123.4,general
-84.9,146.6,general
-128.2,132.1,general
68.5,27.0,general
-66.6,-47.7,general
64.1,33.9,general
-67.6,-25.6,general
-100.4,-0.6,general
-63.0,-42.3,general
-103.8,127.6,general
-130.2,129.3,general
-62.7,-42.6,general
-65.5,-40.1,general
-54.3,-57.7,general
-84.3,117.8,general
-141.7,166.2,general
-65.6,-36.2,general
-59.5,-57.3,general
-82.8,157.7,general
-122.8,158.3,general
-58.2,-56.2,general
-66.1,-52.2,general
-41.7,-57.2,general
-121.2,139.5,general
-69.1,132.9,general
-73.2,-27.7,general
-71.8,-43.5,general
-66.5,-42.1,general
-91.3,152.2,general
-101.2,9.4,general
-85.4,-20.6,general
-65.4,-44.3,general
-67.3,-31.8,general
-57.9,-48.7,general
-68.3,145.5,general
-70.3,145.8,general
-115.7,118.9,general
-104.0,132.6,general
-103.4,131.9,general
-54.3,152.8,general
-120.4,116.3,general
-88.3,150.6,general
-132.6,113.5,general
-99.0,110.1,general
-53.5,-40.8,general
-73.0,155.3,general
-93.7,122.5,general
-71.1,-37.1,general
-68.7,-46.7,general
-93.8,-8.1,general
-73.8,155.2,general
-96.9,126.9,general
-68.9,104.5,general
-96.4,139.7,general
-128.8,13.1,general
58.4,15.7,general
-70.4,-34.7,general
-61.5,-43.8,general
-58.0,140.2,general
-66.0,-38.7,general
-119.1,72.8,general
-145.3,143.3,general
-49.0,-53.9,general
-56.1,109.1,general
-61.9,-50.7,general
-64.9,-50.2,general
-70.0,-39.0,general
-117.2,106.6,general
-66.2,-35.6,general
-89.2,72.9,general
-95.3,-3.6,general
-127.9,130.2,general
-70.7,-54.5,general
-65.5,-56.4,general
-59.6,140.7,general
-55.4,-48.3,general
-145.8,141.1,general
-60.3,-42.2,general
-58.5,147.7,general
-69.8,-46.9,general
-69.1,117.6,general
-80.4,-24.8,general
-79.4,-28.6,general
-60.9,-44.6,general
-117.2,103.4,general
-67.6,-43.8,general
-98.5,137.5,general
-122.2,153.1,general
-137.8,135.5,general
-102.4,-10.2,general
-69.8,103.2,general
-72.1,-35.3,general
-63.4,-36.8,general
-91.1,-1.3,general
-119.8,125.0,general
-67.9,-27.4,general
-67.8,-57.8,general
-61.8,-32.1,general
-66.7,147.7,general
-94.3,0.3,general
-53.2,148.6,general
-57.8,-40.1,general
-101.0,15.7,general
-91.8,2.7,general
-97.8,103.0,general
-65.9,-46.9,general
-88.8,140.8,general
-88.3,-34.8,general
-53.7,-64.5,general
-70.9,-50.6,general
-66.2,-45.9,general
-81.1,-1.1,general
-69.8,158.6,general
-66.2,-36.1,general
-103.8,11.2,general
-122.7,136.5,general
-80.1,124.5,general
-126.7,125.1,general
-61.6,-24.2,general
-100.5,2.1,general
-65.7,-41.4,general
-72.9,140.7,general
-59.1,-42.9,general
-68.2,-33.4,general
-56.4,-48.9,general
68.0,40.5,general
-82.5,161.0,general
-64.2,-46.0,general
-60.0,135.8,general
-64.4,-48.1,general
-157.2,173.6,general
-103.2,117.1,general
-106.8,100.9,general
-82.3,154.3,general
-117.0,145.8,general
-121.7,167.7,general
-63.8,-43.7,general
-59.9,-37.4,general
-74.4,-44.4,general
-106.8,170.3,general
40.6,71.4,general
-114.9,136.6,general
-58.5,-45.5,general
-70.8,109.1,general
-118.6,169.0,general
-66.5,-33.7,general
-73.3,148.0,general
-60.3,-36.2,general
-66.8,122.4,general
-122.2,163.3,general
64.4,32.8,general
-76.6,-42.3,general
-95.7,147.7,general
-112.3,60.6,general
-141.5,127.2,general
-70.1,-40.4,general
-57.4,159.5,general
-75.6,149.9,general
-67.3,-29.4,general
-110.0,152.9,general
-61.8,-35.3,general
-133.9,146.6,general
-59.8,-33.8,general
-117.7,152.7,general
-97.9,146.0,general
-125.5,162.3,general
-69.6,-36.8,general
-76.3,-25.5,general
-87.9,144.8,general
-134.1,143.5,general
-65.8,-38.1,general
-149.8,147.5,general
-54.4,-53.5,general
-129.9,168.1,general
-58.8,-46.5,general
-134.7,-171.2,general
-65.4,-42.4,general
-52.6,130.3,general
-63.7,-37.3,general
-84.3,-14.3,general
-68.6,-31.8,general
-75.1,-30.4,general
-107.3,17.9,general
-156.9,161.1,general
-70.2,124.4,general
-64.0,-54.7,general
-140.8,131.6,general
-121.0,158.4,general
-53.8,128.4,general
-65.3,-39.7,general
-78.4,124.7,general
-102.6,148.5,general
-62.6,166.0,general
-64.0,-32.7,general
-68.9,-31.5,general
-91.8,110.5,general
-55.7,-52.5,general
-58.8,150.1,general
-77.9,-33.7,general
-64.0,-37.6,general
-81.3,145.7,general
-111.3,157.6,general
-113.8,124.7,general
-128.0,141.2,general
-62.8,165.1,general
-61.7,-62.3,general
-63.5,-28.6,general
-62.8,-34.1,general
-103.2,112.2,general
-65.2,-40.3,general
-121.2,126.6,general
-69.1,-50.7,general
-45.1,142.6,general
-67.0,147.3,general
-56.7,145.3,general
-95.6,-5.7,general
-122.2,120.8,general
-67.9,-43.3,general
-70.1,152.3,general
-125.7,144.4,general
-132.8,-178.8,general
-56.6,-39.6,general
-52.2,131.2,general
-86.5,147.6,general
-113.7,10.4,general
-65.1,-49.7,general
-70.7,144.2,general
-92.8,132.9,general
-78.7,141.9,general
-108.4,171.9,general
-61.4,-44.2,general
-80.2,153.9,general
-64.6,-61.9,general
-66.8,-40.7,general
-58.9,146.2,general
-63.4,-47.2,general
-66.1,135.7,general
73.6,6.6,general
-124.5,152.0,general
-50.4,-50.3,general
-62.2,-30.8,general
-120.5,147.7,general
-65.3,-35.0,general
-72.1,-45.7,general
-125.7,149.3,general
-58.3,-45.0,general
-125.3,146.1,general
-124.9,136.9,general
-103.4,124.4,general
-64.8,-29.7,general
-87.1,152.1,general
-60.2,-37.8,general
-64.6,-21.9,general
-62.8,-48.8,general
-68.0,-22.4,general
-116.8,131.2,general
-51.9,-39.1,general
-105.1,114.6,general
-76.5,-32.1,general
-100.9,69.1,general
-83.8,147.2,general
-51.8,-50.1,general
-110.6,119.9,general
-63.9,-37.2,general
-82.3,135.9,general
-79.5,151.9,general
-121.3,176.8,general
-69.3,154.1,general
-68.7,159.2,general
-66.8,-39.3,general
-54.8,-40.6,general
-125.9,177.0,general
69.5,20.9,general
-68.9,135.6,general
-71.8,-30.6,general
-55.9,-41.5,general
-59.3,104.5,general
-60.6,-29.8,general
-68.1,-31.2,general
-61.1,-43.7,general
74.1,11.7,general
-62.4,-39.9,general
-85.6,140.8,general
-106.7,123.2,general
-91.1,-6.2,general
-66.3,-43.6,general
-66.5,131.7,general
-123.1,128.7,general
-118.0,137.8,general
-144.4,158.0,general
-57.7,-50.4,general
-61.6,133.4,general
-69.9,-32.0,general
56.3,40.7,general
-50.2,115.5,general
-71.7,157.7,general
-58.8,-60.0,general
-91.1,-7.9,general
-67.7,-42.9,general
-60.2,-1.8,general
-61.7,131.1,general
-52.9,-34.5,general
-80.8,15.0,general
-61.4,167.2,general
-59.3,-40.8,general
-138.8,148.4,general
-61.9,166.2,general
-121.5,142.7,general
-64.0,-39.0,general
-63.0,-42.3,general
70.8,23.5,general
-110.0,127.0,general
-52.4,-49.5,general
-62.9,-46.2,general
-92.7,-14.7,general
-62.2,143.8,general
-91.3,127.2,general
-129.8,125.7,general
-90.9,-11.1,general
53.1,42.2,general
-66.7,-53.5,general
-68.0,-31.9,general
-61.1,-44.3,general
-103.0,106.2,general
-62.9,-41.6,general
-84.0,114.2,general
-60.3,-50.3,general
-104.6,130.6,general
-116.1,139.7,general
-72.0,-2.6,general
-119.1,146.5,general
-76.4,-32.7,general
-88.0,155.1,general
-56.2,-46.4,general
-63.0,122.9,general
-86.7,4.7,general
-76.8,126.3,general
-97.3,17.8,general
-55.9,-40.3,general
-61.8,141.8,general
-143.6,168.4,general
-125.4,137.5,general
-64.2,-32.3,general
-49.5,-48.7,general
-97.0,3.8,general
-62.3,-28.4,general
-63.7,111.5,general
-78.0,141.5,general
-59.3,-51.1,general
-115.9,154.4,general
-65.9,-38.2,general
-65.8,-26.6,general
-60.4,-41.5,general
-51.6,120.7,general
-66.3,-44.1,general
-127.1,102.1,general
-87.8,143.3,general
-83.2,-8.6,general
-69.0,-32.9,general
-61.5,108.6,general
-54.5,-43.9,general
-108.3,-13.0,general
-122.7,134.7,general
-47.0,148.2,general
-65.7,-33.0,general
-117.4,114.8,general
71.9,28.9,general
-59.1,-39.9,general
62.2,31.1,general
-69.4,142.9,general
-137.7,161.4,general
67.9,32.5,general
80.8,-1.0,glycine
-171.7,173.5,glycine
-84.9,179.1,glycine
83.1,-6.0,glycine
64.0,10.3,glycine
70.3,-1.3,glycine
-50.2,-55.3,glycine
93.6,-1.1,glycine
73.3,8.9,glycine
121.5,-156.5,glycine
-54.1,-53.8,glycine
-61.2,-36.3,glycine
-70.5,-30.9,glycine
-69.6,-27.1,glycine
-169.4,168.0,glycine
76.0,18.3,glycine
-97.9,161.6,glycine
63.4,39.5,glycine
94.6,160.6,glycine
-58.6,-46.1,glycine
-72.0,-29.0,glycine
58.6,26.0,glycine
-60.9,-35.9,glycine
72.9,172.6,glycine
69.4,-160.3,glycine
-49.2,-48.1,glycine
-56.4,-55.6,glycine
106.4,-9.6,glycine
-68.4,-44.4,glycine
97.7,-2.4,glycine
84.3,3.5,glycine
-64.9,-41.6,glycine
-56.6,-36.4,glycine
-73.7,-170.9,glycine
-61.7,-37.4,glycine
48.1,154.5,glycine
123.8,-148.4,glycine
100.3,-37.6,glycine
88.1,-19.1,glycine
-72.9,-47.4,glycine
-152.9,174.3,glycine
87.6,-1.9,glycine
64.7,25.8,glycine
-58.6,-31.2,glycine
-89.2,-169.5,glycine
94.5,21.8,glycine
123.5,-167.0,glycine
75.0,-3.2,glycine
-63.9,177.8,glycine
-173.4,173.9,glycine
51.2,17.2,glycine
-62.2,-35.1,glycine
-76.3,-24.7,glycine
73.4,38.2,glycine
93.3,11.8,glycine
-64.5,-43.6,glycine
82.4,-4.1,glycine
78.3,-9.6,glycine
159.7,-176.4,glycine
75.5,13.9,glycine
57.2,176.5,glycine
-85.4,-173.3,glycine
114.8,163.9,glycine
82.5,20.2,glycine
-163.0,165.0,glycine
71.2,12.2,glycine
-69.1,-39.4,glycine
75.3,23.3,glycine
-70.7,-179.8,glycine
-73.4,-48.9,glycine
-160.8,170.9,glycine
-71.2,-48.6,glycine
-84.2,163.1,glycine
58.3,20.5,glycine
-141.5,159.8,glycine
74.6,158.6,glycine
60.2,-164.2,glycine
68.5,15.6,glycine
76.4,2.7,glycine
60.6,18.8,glycine
80.8,0.9,glycine
52.7,31.5,glycine
84.8,10.6,glycine
-61.0,-36.5,glycine
55.5,-173.5,glycine
88.7,-16.4,glycine
-88.0,-177.1,glycine
-179.2,162.0,glycine
-168.3,180.0,glycine
86.9,-10.0,glycine
-77.7,-42.9,glycine
95.4,-5.9,glycine
-86.0,-164.5,glycine
-69.0,-46.6,glycine
-57.5,-45.5,glycine
80.0,23.5,glycine
-50.3,-38.9,glycine
-72.1,-155.3,glycine
-59.1,-45.5,glycine
-64.5,-52.4,glycine
88.4,-28.7,glycine
-163.3,-165.9,glycine
-79.6,149.5,glycine
-108.9,-171.1,glycine
-169.4,158.7,glycine
88.5,-9.6,glycine
-60.3,-29.3,glycine
-52.3,-41.7,glycine
88.5,1.6,glycine
84.8,-1.6,glycine
-44.9,172.5,glycine
66.5,25.1,glycine
78.4,20.3,glycine
68.5,12.7,glycine
-64.6,-42.4,glycine
-68.1,-29.6,glycine
-50.9,-53.7,glycine
69.7,11.9,glycine
-55.3,-52.9,glycine
-87.0,179.4,glycine
95.0,-179.2,glycine
101.0,-8.0,glycine
60.1,42.7,glycine
58.8,35.1,glycine
-76.0,179.7,glycine
-87.2,145.9,glycine
-62.2,165.4,glycine
-65.7,-48.8,glycine
66.5,175.4,glycine
80.1,-4.6,glycine
92.1,-178.4,glycine
74.1,34.5,glycine
80.0,-1.7,glycine
74.0,155.8,glycine
-165.1,-174.8,glycine
67.7,-11.1,glycine
-172.2,171.9,glycine
-59.2,-39.3,glycine
-75.1,153.0,glycine
-61.4,-30.6,glycine
-172.2,155.9,glycine
-85.6,172.5,glycine
83.9,26.0,glycine
-176.1,163.7,glycine
-158.2,-165.5,glycine
79.4,18.6,glycine
-175.8,148.0,glycine
-55.0,-47.9,glycine
-80.6,153.1,glycine
104.4,-30.8,glycine
127.1,-47.0,glycine
93.8,-164.0,glycine
101.9,-12.4,glycine
92.8,-9.7,glycine
-48.0,-51.7,glycine
65.7,22.3,glycine
73.8,35.5,glycine
-64.9,-42.2,glycine
-80.9,-177.3,glycine
-159.5,178.7,glycine
-64.4,-37.3,glycine
-166.8,-176.7,glycine
-150.7,179.9,glycine
-59.5,-47.8,glycine
179.0,-171.8,glycine
75.8,-178.6,glycine
77.5,6.9,glycine
-62.4,-45.2,glycine
-58.6,-30.3,glycine
-64.5,-44.6,glycine
-73.1,-31.0,glycine
83.1,21.1,glycine
92.2,-4.5,glycine
81.7,-17.3,glycine
86.0,-6.5,glycine
-73.9,-59.2,glycine
-155.8,175.5,glycine
89.6,147.2,glycine
-54.8,-41.4,glycine
-71.3,-47.1,glycine
96.8,-7.1,glycine
73.2,12.9,glycine
61.7,163.4,glycine
81.7,26.7,glycine
92.7,-1.2,glycine
169.7,-179.3,glycine
-70.8,-35.3,glycine
74.5,-9.0,glycine
113.6,-19.7,glycine
-79.4,155.6,glycine
-57.0,146.2,glycine
74.6,7.2,glycine
-69.6,-36.0,glycine
-46.8,-50.9,glycine
-64.9,-37.4,glycine
80.2,-2.0,glycine
112.3,-15.5,glycine
-89.3,167.3,glycine
78.5,9.0,glycine
-52.7,-40.1,glycine
179.9,178.9,glycine
-75.0,-34.5,glycine
112.2,-38.3,glycine
-53.7,-55.6,glycine
69.9,20.2,glycine
-68.7,-43.4,glycine
65.8,165.1,glycine
89.8,-1.9,glycine
77.6,3.5,glycine
73.5,39.8,glycine
99.3,155.6,glycine
-162.3,168.4,glycine
-69.5,-36.1,glycine
105.9,0.2,glycine
-65.4,-42.9,glycine
-56.2,-48.4,glycine
94.2,-168.5,glycine
-74.1,-171.2,glycine
62.4,20.2,glycine
91.7,-3.4,glycine
-78.7,164.4,glycine
-173.9,162.0,glycine
77.2,31.0,glycine
-56.7,-38.0,glycine
59.1,20.6,glycine
70.3,40.9,glycine
-70.5,-31.5,glycine
-133.7,-173.7,glycine
94.3,-4.8,glycine
86.9,-8.9,glycine
89.1,-160.4,glycine
87.0,2.8,glycine
-56.8,-39.4,glycine
-87.6,153.5,glycine
93.6,-27.9,glycine
-63.2,-46.4,glycine
-168.5,-170.8,glycine
102.7,160.8,glycine
-88.8,148.8,glycine
83.1,15.3,glycine
-54.8,-39.9,glycine
-62.2,-47.1,glycine
-73.2,-52.7,glycine
-59.7,-54.0,glycine
88.7,172.3,glycine
-59.1,-46.5,glycine
76.7,-178.4,glycine
-70.0,-32.2,glycine
-75.6,-37.6,glycine
-67.5,-25.6,glycine
-176.4,160.1,glycine
75.6,14.7,glycine
102.0,-16.7,glycine
-86.9,162.9,glycine
81.7,7.8,glycine
93.7,-26.0,glycine
-54.8,-41.3,glycine
83.2,-0.5,glycine
110.1,171.8,glycine
71.4,6.3,glycine
-61.1,-35.6,glycine
67.3,9.8,glycine
81.5,4.8,glycine
115.2,-8.0,glycine
73.8,12.1,glycine
100.3,-177.0,glycine
78.2,178.5,glycine
70.8,42.2,glycine
83.1,14.8,glycine
60.4,-159.2,glycine
109.1,-44.3,glycine
-71.0,-43.8,glycine
-174.0,171.9,glycine
69.7,148.3,glycine
-58.0,-45.8,glycine
64.7,23.0,glycine
90.5,-11.7,glycine
-163.1,164.1,glycine
-51.3,-49.3,glycine
81.8,24.3,glycine
103.7,5.9,glycine
-68.1,179.6,glycine
99.0,148.5,glycine
106.9,-8.6,glycine
96.9,-5.1,glycine
176.8,158.6,glycine
-76.0,141.5,glycine
78.1,-7.5,glycine
-60.5,151.6,glycine
-64.2,-31.6,glycine
81.5,156.0,glycine
-51.5,-51.5,glycine
-92.4,-167.9,glycine
85.9,-2.3,glycine
-47.3,-50.3,glycine
-128.7,152.6,glycine
-94.6,-175.0,glycine
83.8,-18.1,glycine
62.6,23.2,glycine
64.6,25.2,glycine
74.3,15.6,glycine
-97.1,-174.8,glycine
92.3,19.9,glycine
96.2,162.4,glycine
-49.7,-40.5,glycine
-58.8,-53.9,glycine
58.0,39.2,glycine
-89.8,-167.5,glycine
71.8,8.2,glycine
-64.6,177.2,glycine
81.8,-0.0,glycine
-73.9,-29.0,glycine
-70.1,-41.0,glycine
93.4,179.6,glycine
-101.6,166.1,glycine
-61.0,-25.0,glycine
104.8,175.0,glycine
-62.6,160.3,glycine
66.9,10.9,glycine
86.9,10.8,glycine
-78.3,-154.7,glycine
96.5,-158.3,glycine
53.4,17.8,glycine
-37.5,-62.3,glycine
-68.2,168.8,glycine
-71.6,-36.2,glycine
-85.8,149.5,glycine
-66.3,166.0,glycine
71.9,17.6,glycine
93.2,-177.1,glycine
-90.7,153.4,glycine
-79.0,-176.1,glycine
73.9,21.3,glycine
79.0,8.6,glycine
74.0,163.6,glycine
79.6,7.8,glycine
-56.0,-47.8,glycine
-48.8,-54.5,glycine
-57.8,-44.0,glycine
99.8,-179.8,glycine
-60.3,-24.7,glycine
-50.2,-28.0,glycine
95.6,5.3,glycine
-59.0,-159.0,glycine
84.4,173.7,glycine
83.0,-16.9,glycine
105.6,-5.9,glycine
-66.7,-55.7,glycine
97.1,-173.5,glycine
-77.5,-24.8,glycine
128.2,-33.7,glycine
78.6,25.8,glycine
101.1,-27.6,glycine
85.4,-147.8,glycine
68.4,171.2,glycine
-91.9,164.3,glycine
92.4,-149.5,glycine
57.7,25.6,glycine
86.6,-14.1,glycine
74.8,-166.6,glycine
-73.1,-17.1,glycine
-63.3,-40.7,glycine
75.0,155.5,glycine
102.9,-19.7,glycine
100.8,-26.4,glycine
68.4,29.0,glycine
71.4,22.0,glycine
-67.2,-27.4,glycine
-151.3,-168.6,glycine
-65.2,-51.9,glycine
85.3,7.5,glycine
95.8,-171.5,glycine
-66.8,-36.1,glycine
-66.4,-46.6,glycine
95.7,-16.6,glycine
-69.3,-169.5,glycine
90.3,-2.1,glycine
-65.3,-42.3,glycine
-66.5,-173.9,glycine
87.4,-2.1,glycine
93.7,-1.8,glycine
104.6,-25.3,glycine
-148.2,162.7,glycine
107.8,1.2,glycine
-62.6,-43.7,glycine
-64.7,-38.9,glycine
76.9,17.4,glycine
-63.3,151.4,glycine
59.1,24.1,glycine
-86.2,169.0,glycine
-164.0,178.1,glycine
93.3,7.9,glycine
93.8,-10.1,glycine
-47.4,-58.5,glycine
68.4,21.5,glycine
76.1,19.2,glycine
84.6,-9.6,glycine
-76.4,-35.9,glycine
-71.7,-54.6,glycine
-65.9,-33.5,glycine
100.6,4.3,glycine
82.6,-10.4,glycine
-159.2,169.0,glycine
102.9,-23.7,glycine
70.6,22.3,glycine
-82.6,-18.7,glycine
108.4,170.1,glycine
-47.2,164.3,glycine
-66.7,-30.7,glycine
85.5,0.3,glycine
-52.7,-37.7,glycine
-62.3,-178.6,glycine
-47.1,-60.5,glycine
112.8,177.6,glycine
76.9,176.7,glycine
-62.7,-45.6,glycine
81.2,30.0,glycine
84.0,1.5,glycine
-43.2,-49.6,glycine
-66.9,158.2,glycine
-59.6,-44.4,glycine
95.6,-10.5,glycine
-57.5,-48.8,glycine
73.2,20.8,glycine
-174.3,156.8,glycine
-95.6,173.6,glycine
88.4,-13.4,glycine
74.6,6.5,glycine
-77.1,-176.6,glycine
59.7,163.1,glycine
-80.8,-36.7,glycine
-67.4,-53.1,glycine
95.8,165.6,glycine
62.2,154.5,glycine
-177.1,-174.8,glycine
82.9,-161.2,glycine
164.6,166.7,glycine
77.5,-6.1,glycine
-88.9,164.0,glycine
-66.1,-41.8,glycine
-53.2,-51.3,glycine
-158.7,153.8,glycine
68.9,21.2,glycine
-58.2,-42.2,glycine
-83.8,174.3,glycine
93.5,-8.1,glycine
82.3,1.6,glycine
-172.9,167.9,glycine
77.4,-12.3,glycine
84.2,4.2,glycine
83.2,-6.7,glycine
78.2,145.9,glycine
-67.6,-46.8,glycine
-101.3,-161.0,glycine
74.7,18.5,glycine
-58.2,-59.9,glycine
75.9,27.6,glycine
91.6,179.5,glycine
73.5,4.2,glycine
-74.3,-24.0,glycine
107.2,-31.4,glycine
75.9,13.8,glycine
-54.1,-28.3,glycine
-73.9,175.0,glycine
-63.5,-52.2,glycine
-60.0,-38.5,glycine
78.5,3.3,glycine
-99.5,170.1,glycine
-63.1,-39.2,glycine
-66.7,-39.1,glycine
100.5,-19.5,glycine
-94.1,161.9,glycine
-50.5,-37.8,glycine
89.5,158.6,glycine
78.0,4.7,glycine
100.5,-8.2,glycine
88.8,-30.5,glycine
115.8,-25.9,glycine
74.0,17.9,glycine
-72.1,-32.9,glycine
117.3,176.2,glycine
49.8,40.3,glycine
90.2,3.2,glycine
-64.0,-34.3,glycine
-70.9,-40.5,glycine
83.6,26.8,glycine
177.3,167.2,glycine
51.1,47.4,glycine
72.3,150.5,glycine
99.8,-7.2,glycine
68.0,166.0,glycine
88.3,-155.4,glycine
56.6,18.4,glycine
105.9,174.1,glycine
78.6,9.6,glycine
68.1,20.4,glycine
-91.2,175.1,glycine
-163.9,161.5,glycine
-177.2,155.3,glycine
-63.2,-36.6,glycine
72.9,158.5,glycine
80.4,2.4,glycine
-56.5,-45.8,glycine
55.5,48.9,glycine
80.1,-2.3,glycine
79.8,1.6,glycine
80.1,11.9,glycine
61.6,16.1,glycine
-62.3,-30.7,glycine
-63.1,-35.6,glycine
-51.8,-39.2,glycine
74.7,-7.7,glycine
-47.5,-56.8,glycine
73.1,20.4,glycine
97.2,-32.8,glycine
-53.0,-43.2,glycine
67.1,179.4,glycine
-67.4,-45.6,glycine
-79.7,173.1,glycine
-91.3,168.0,glycine
73.8,5.9,glycine
-70.4,171.4,glycine
-63.0,-53.7,glycine
-74.2,-35.6,glycine
-63.6,-31.6,glycine
-73.6,-23.0,glycine
-61.2,-44.6,glycine
-85.3,154.7,glycine
-64.1,-28.7,glycine
93.0,-7.0,glycine
88.5,-13.1,glycine
-56.2,-45.6,glycine
93.7,-166.6,glycine
102.2,-1.2,glycine
-61.0,-45.3,glycine
-73.6,-33.2,glycine
96.2,-6.1,glycine
-65.3,170.2,glycine
-64.0,-39.5,glycine
-74.7,-37.5,glycine
-72.4,171.1,glycine
-54.1,171.0,glycine
-90.5,138.8,glycine
79.3,4.1,glycine
-62.3,-52.0,glycine
-64.2,-42.6,glycine
-54.7,171.3,glycine
87.4,4.7,glycine
84.6,-2.7,glycine
-86.3,-163.5,glycine
-60.0,-49.3,glycine
-72.7,170.6,glycine
-77.5,-30.4,glycine
82.7,6.8,glycine
-59.9,155.2,glycine
69.6,20.0,glycine
-73.6,-38.2,glycine
80.1,-4.4,glycine
-72.6,-42.3,glycine
64.7,25.2,glycine
75.1,7.5,glycine
-78.9,164.9,glycine
81.9,-0.8,glycine
-97.1,150.0,glycine
-54.2,-40.2,glycine
118.3,-158.8,glycine
-168.4,-179.5,glycine
-81.9,-174.7,glycine
-55.0,173.1,glycine
-60.8,-34.9,glycine
-66.8,147.0,glycine
80.3,3.8,glycine
-64.1,-49.4,glycine
96.6,-155.4,glycine
-72.5,-34.0,glycine
166.5,171.1,glycine
86.7,-8.9,glycine
42.9,60.0,glycine
-81.2,-47.9,glycine
-156.2,174.7,glycine
-69.3,-39.4,glycine
166.6,-174.3,glycine
-72.9,-25.7,glycine
-168.0,161.0,glycine
-67.5,-37.0,glycine
-70.0,-171.1,glycine
95.9,-6.9,glycine
69.3,139.1,glycine
96.0,-4.0,glycine
63.7,16.7,glycine
77.4,17.9,glycine
-62.3,-39.8,glycine
-79.5,170.7,glycine
-63.3,-28.5,glycine
52.1,39.0,glycine
98.6,2.7,glycine
37.5,35.8,glycine
-58.7,-37.3,glycine
72.1,27.0,glycine
81.4,-0.7,glycine
94.5,-9.4,glycine
-57.7,-39.2,glycine
-87.8,145.2,glycine
-65.0,-52.0,glycine
-76.5,178.8,glycine
-65.9,-29.7,glycine
90.7,-4.1,glycine
-49.5,-49.1,glycine
71.5,25.2,glycine
-70.5,-48.0,glycine
-74.1,168.2,glycine
-89.0,-176.6,glycine
-79.8,-40.4,glycine
-73.5,-41.8,glycine
97.2,-172.4,glycine
70.0,20.9,glycine
63.0,33.7,glycine
73.3,8.5,glycine
85.2,15.9,glycine
-168.5,164.7,glycine
-69.0,-26.6,glycine
-54.4,-48.0,glycine
-82.4,157.4,glycine
93.0,-3.1,glycine
78.2,-1.4,glycine
100.0,-10.6,glycine
-94.0,158.9,glycine
91.6,-2.3,glycine
73.4,-3.9,glycine
-75.4,-39.5,glycine
-84.2,171.8,glycine
54.1,25.3,glycine
-67.5,-20.4,glycine
118.5,-165.8,glycine
95.1,-9.0,glycine
76.8,31.2,glycine
-72.6,-44.0,glycine
-51.5,-55.8,glycine
87.2,-4.5,glycine
95.3,168.2,glycine
-164.1,-161.8,glycine
-112.2,-167.8,glycine
-57.4,-54.2,glycine
-174.7,167.5,glycine
83.1,-167.5,glycine
88.2,6.7,glycine
34.7,174.7,glycine
97.6,-10.7,glycine
-61.5,-40.0,glycine
-160.4,165.3,glycine
-163.7,-179.8,glycine
89.8,4.7,glycine
93.1,-0.8,glycine
94.8,1.2,glycine
-63.3,-42.0,glycine
-54.6,-36.4,glycine
-138.4,-176.9,glycine
-44.7,-42.9,glycine
67.6,9.0,glycine
54.0,145.9,glycine
62.1,45.6,glycine
-89.5,-178.3,glycine
-53.0,-43.1,glycine
-57.8,-39.6,glycine
-67.9,-29.3,glycine
72.9,47.9,glycine
91.2,-18.1,glycine
91.4,6.3,glycine
60.4,26.5,glycine
73.1,2.7,glycine
53.9,22.9,glycine
75.1,28.4,glycine
75.1,21.3,glycine
-66.0,-33.7,glycine
-84.5,-165.9,glycine
-60.2,-26.6,glycine
-44.3,-46.4,glycine
98.7,-33.5,glycine
72.8,148.1,glycine
-78.2,-30.0,glycine
-64.7,-30.9,glycine
92.7,-7.3,glycine
103.2,-10.2,glycine
-78.5,-35.9,glycine
-71.1,-44.7,glycine
86.1,-13.1,glycine
105.2,-22.0,glycine
85.9,3.7,glycine
95.6,-19.4,glycine
92.4,166.2,glycine
-176.8,-174.8,glycine
70.1,136.5,glycine
99.0,165.2,glycine
-69.0,175.4,glycine
-70.8,159.5,glycine
-42.1,-33.4,glycine
82.1,15.1,glycine
130.6,-41.3,glycine
62.3,14.1,glycine
66.7,20.2,glycine
-84.0,173.7,glycine
98.9,29.0,glycine
162.5,165.3,glycine
87.7,9.4,glycine
149.8,156.2,glycine
-69.1,-162.8,glycine
-179.0,161.3,glycine
-60.9,-52.1,glycine
89.6,-164.5,glycine
84.3,2.7,glycine
72.7,16.3,glycine
90.6,-12.5,glycine
69.9,-145.1,glycine
-71.2,-48.7,glycine
-88.2,-176.1,glycine
-52.3,-45.8,glycine
-169.0,145.9,glycine
-86.4,-174.7,glycine
90.1,-14.6,glycine
-59.9,-57.2,glycine
84.0,0.9,glycine
65.9,32.1,glycine
106.3,171.7,glycine
-54.4,-38.5,glycine
81.7,2.0,glycine
101.4,-27.2,glycine
-93.5,154.4,glycine
-54.0,-43.8,glycine
92.3,-8.2,glycine
80.6,-6.9,glycine
121.5,-31.8,glycine
-53.1,-48.0,glycine
77.0,26.8,glycine
-85.0,176.4,glycine
56.6,32.2,glycine
68.3,-4.6,glycine
-67.3,-55.5,glycine
-63.0,-39.4,glycine
83.2,173.2,glycine
-83.1,-173.8,glycine
-74.2,162.4,glycine
-63.9,-34.5,glycine
91.9,3.0,glycine
101.6,10.4,glycine
101.2,171.4,glycine
77.1,16.0,glycine
91.8,169.7,glycine
-77.9,-34.1,glycine
-53.5,-59.3,glycine
108.1,-26.5,glycine
64.6,33.8,glycine
99.3,-173.9,glycine
73.3,27.4,glycine
-66.0,169.1,glycine
-56.7,-43.2,glycine
51.9,27.0,glycine
80.0,7.5,glycine
78.5,28.8,glycine
70.6,-168.9,glycine
-63.5,-60.5,glycine
-72.7,166.7,glycine
-172.4,170.8,glycine
-63.2,-50.8,glycine
73.9,22.0,glycine
162.3,-179.2,glycine
29.8,165.6,glycine
83.3,-8.3,glycine
94.7,-1.7,glycine
-71.1,-175.3,glycine
76.9,12.5,glycine
59.9,21.1,glycine
101.5,-7.5,glycine
-53.4,-51.1,glycine
-71.5,-35.9,glycine
52.1,28.6,glycine
75.3,3.8,glycine
81.0,-2.2,glycine
-75.6,158.1,glycine
-54.1,-40.4,glycine
-176.5,166.9,glycine
-72.6,-33.5,glycine
-163.8,-175.5,glycine
-165.8,177.6,glycine
100.0,-165.8,glycine
86.1,-151.6,glycine
-87.7,170.2,glycine
59.8,152.6,glycine
81.0,149.4,glycine
82.2,1.8,glycine
-152.7,172.0,glycine
65.5,174.7,glycine
83.6,20.7,glycine
-102.4,169.5,glycine
-52.9,-35.5,glycine
84.7,5.1,glycine
89.7,175.1,glycine
50.2,38.2,glycine
-52.2,-62.1,glycine
-57.0,-47.0,glycine
88.8,-19.6,glycine
83.8,-1.4,glycine
-99.3,175.6,glycine
67.7,6.0,glycine
-67.9,171.1,glycine
-54.5,-52.8,glycine
83.8,-174.0,glycine
-48.0,-38.9,glycine
99.3,169.1,glycine
69.4,152.3,glycine
-57.0,-39.7,glycine
-63.9,-27.5,glycine
-67.9,-52.2,glycine
107.5,-14.7,glycine
-75.6,-30.6,glycine
-62.3,-49.8,glycine
-45.5,-41.2,glycine
65.5,33.3,glycine
162.0,171.2,glycine
-154.5,162.9,glycine
-53.0,-40.0,glycine
106.9,155.3,glycine
89.7,5.4,glycine
-69.7,-54.8,glycine
-67.0,173.2,glycine
86.4,-170.8,glycine
-66.1,-31.2,glycine
-73.7,-23.9,glycine
-64.8,-38.4,glycine
57.1,22.6,glycine
-73.6,172.8,glycine
70.1,160.9,glycine
74.6,-158.2,glycine
76.2,3.5,glycine
72.3,171.7,glycine
-167.4,167.2,glycine
-83.1,-180.0,glycine
63.5,38.3,glycine
-56.8,-56.7,glycine
65.3,22.4,glycine
-51.4,-30.7,glycine
72.1,13.6,glycine
102.5,15.0,glycine
-81.4,-177.0,glycine
95.2,-9.2,glycine
75.5,-4.4,glycine
-64.9,-30.3,glycine
77.9,10.3,glycine
-59.4,-41.6,glycine
83.1,7.4,glycine
-82.8,169.7,glycine
-176.4,177.1,glycine
109.3,-41.1,glycine
72.6,173.1,glycine
-90.1,174.2,glycine
-60.5,-33.7,glycine
-175.0,172.6,glycine
90.2,-7.6,glycine
-73.6,-45.5,glycine
77.6,17.6,glycine
-66.6,-51.8,glycine
71.2,-3.9,glycine
72.1,22.2,glycine
93.6,-14.4,glycine
-66.7,-51.9,glycine
80.1,143.8,glycine
-51.5,-43.0,glycine
98.8,-163.5,glycine
68.5,22.8,glycine
66.1,9.5,glycine
74.2,8.5,glycine
-157.2,170.0,glycine
-60.9,-40.5,glycine
112.3,-149.0,glycine
-54.1,-54.7,glycine
179.3,-166.3,glycine
119.3,-40.9,glycine
40.1,41.9,glycine
-73.1,163.8,glycine
-70.7,-43.4,glycine
-61.1,-45.2,glycine
74.2,3.8,glycine
-67.3,-27.5,glycine
-71.0,-37.7,glycine
-82.8,160.1,glycine
-73.8,-41.6,glycine
-64.5,-31.6,glycine
59.6,44.1,glycine
81.5,9.6,glycine
-58.6,166.4,glycine
88.0,128.5,glycine
86.2,-178.1,glycine
-164.3,157.9,glycine
99.1,-4.8,glycine
36.2,148.6,glycine
75.9,21.5,glycine
98.6,-165.9,glycine
-86.9,168.0,glycine
74.8,10.0,glycine
112.7,-34.2,glycine
-54.1,-46.7,glycine
-69.7,-40.2,glycine
-170.8,163.5,glycine
82.9,9.3,glycine
-74.8,177.5,glycine
74.0,9.6,glycine
49.2,26.7,glycine
-54.2,-44.0,glycine
-89.6,147.3,glycine
94.3,-9.9,glycine
-47.1,-48.1,glycine
-64.2,139.4,glycine
-93.4,-177.5,glycine
-56.8,-42.3,glycine
72.3,15.7,glycine
89.7,0.1,glycine
-64.1,-34.0,glycine
80.7,-0.3,glycine
-57.7,-48.7,glycine
-82.4,158.7,glycine
91.7,179.3,glycine
83.8,-22.1,glycine
80.0,174.3,glycine
72.9,-4.2,glycine
107.7,-11.5,glycine
-58.2,-50.2,glycine
-96.7,149.2,glycine
67.3,167.7,glycine
73.1,18.1,glycine
-90.5,179.0,glycine
76.5,2.8,glycine
96.5,-16.9,glycine
-165.2,171.5,glycine
78.8,10.6,glycine
-63.3,-48.8,glycine
82.0,10.8,glycine
95.8,-1.7,glycine
177.3,161.7,glycine
-90.3,-170.4,glycine
-179.8,167.8,glycine
-67.1,147.3,glycine
-65.3,-48.0,glycine
68.8,6.5,glycine
76.2,-179.5,glycine
-88.4,150.1,glycine
-70.4,157.0,glycine
-69.1,-31.4,glycine
57.8,166.9,glycine
91.0,-14.7,glycine
113.8,-163.8,glycine
-61.9,-25.6,glycine
-73.3,-168.2,glycine
78.7,27.3,glycine
90.5,-4.3,glycine
-170.2,165.2,glycine
-59.2,-38.3,glycine
168.6,155.0,glycine
-60.4,-43.4,glycine
-69.6,-21.2,glycine
-61.0,-40.2,glycine
78.9,20.2,glycine
64.6,23.8,glycine
-60.3,-31.8,glycine
-178.3,-176.1,glycine
86.0,-12.7,glycine
72.9,168.6,glycine
-53.1,-57.6,glycine
93.3,15.1,glycine
-76.4,-28.3,glycine
83.9,1.7,glycine
-57.5,-39.6,glycine
65.4,17.8,glycine
-152.5,172.8,glycine
53.8,31.3,glycine
137.4,-162.7,glycine
96.2,-12.2,glycine
-54.7,-45.7,glycine
-93.8,-166.2,glycine
75.0,14.6,glycine
-54.0,-54.8,glycine
-64.8,-32.3,glycine
-72.2,-38.3,glycine
-66.7,-34.3,glycine
54.7,171.6,glycine
-73.6,-14.1,glycine
-86.7,-178.0,glycine
-71.2,162.1,glycine
-70.4,172.0,glycine
-58.3,-54.6,glycine
80.2,156.3,glycine
-71.7,174.1,glycine
-70.8,178.2,glycine
-68.6,-36.9,glycine
-150.3,179.2,glycine
-84.3,-172.6,glycine
-71.1,144.9,glycine
-93.6,162.1,glycine
-67.7,-32.0,glycine
149.4,171.3,glycine
105.8,-177.0,glycine
87.0,156.0,glycine
110.3,-0.7,glycine
95.9,-2.5,glycine
95.5,174.7,glycine
67.1,22.5,glycine
-60.4,-33.0,glycine
66.2,7.9,glycine
65.7,28.8,glycine
80.7,13.1,glycine
-68.8,-51.4,glycine
68.8,18.6,glycine
-71.6,-173.4,glycine
58.6,7.9,glycine
82.6,-3.1,glycine
-159.4,174.2,glycine
90.8,-153.2,glycine
-157.3,156.9,glycine
-62.5,-42.4,glycine
73.4,11.8,glycine
62.4,18.0,glycine
104.2,-151.9,glycine
81.8,-170.8,glycine
71.1,161.8,glycine
96.3,-2.8,glycine
-59.5,-165.4,glycine
-77.5,-26.4,glycine
-65.7,-42.9,glycine
-167.7,150.7,glycine
67.8,10.3,glycine
-59.6,-28.7,glycine
-68.3,-28.6,glycine
-91.1,-178.6,glycine
64.4,19.6,glycine
83.7,7.1,glycine
-73.4,156.2,glycine
-77.4,-23.3,glycine
-64.2,-39.4,glycine
-56.5,-43.4,glycine
79.2,154.2,glycine
-69.3,-37.0,glycine
83.2,11.8,glycine
97.5,-15.0,glycine
74.0,1.8,glycine
82.0,172.9,glycine
-90.1,159.0,glycine
74.4,-167.8,glycine
94.1,-3.5,glycine
84.1,6.6,glycine
-67.9,-30.0,glycine
-46.2,-64.9,glycine
-80.3,-28.1,glycine
-57.0,-42.7,glycine
81.3,-160.5,glycine
-58.2,-31.1,glycine
70.2,-1.0,glycine
68.3,10.3,glycine
64.5,28.1,glycine
73.4,-1.2,glycine
-164.9,170.1,glycine
-64.1,-54.0,glycine
-64.2,-54.5,glycine
73.4,21.3,glycine
99.7,170.4,glycine
-58.6,-36.4,glycine
71.8,13.7,glycine
-157.6,-163.4,glycine
-61.9,-37.3,glycine
101.5,-169.3,glycine
-59.4,-35.7,glycine
101.1,-19.1,glycine
-63.4,-34.5,glycine
-75.0,-38.8,glycine
77.0,10.6,glycine
71.7,-1.0,glycine
50.8,41.6,glycine
-58.2,-40.4,glycine
81.5,4.3,glycine
87.8,10.3,glycine
-168.8,167.6,glycine
-69.7,-35.0,glycine
69.1,-10.2,glycine
-84.3,149.4,glycine
55.3,25.2,glycine
-77.7,-174.1,glycine
-64.1,-36.1,glycine
-56.0,-64.6,glycine
-65.2,-48.9,glycine
-54.8,-38.5,glycine
-178.1,167.1,glycine
-64.6,-42.4,glycine
-77.1,161.4,glycine
57.1,30.4,glycine
-68.5,-25.8,glycine
66.2,10.4,glycine
105.2,12.8,glycine
72.6,169.4,glycine
89.1,2.9,glycine
-164.3,-179.8,glycine
99.0,-162.7,glycine
-88.0,161.9,glycine
-57.2,-64.4,glycine
84.8,171.1,glycine
88.9,1.6,glycine
94.3,-150.0,glycine
70.4,8.9,glycine
166.8,178.3,glycine
-173.6,176.1,glycine
88.9,2.5,glycine
-160.5,153.2,glycine
-63.0,-46.6,glycine
-87.2,175.0,glycine
53.7,32.3,glycine
-165.7,-172.1,glycine
-169.1,-179.1,glycine
94.9,-9.2,glycine
104.5,-11.5,glycine
-70.5,-34.9,glycine
77.9,-10.4,glycine
72.0,-1.3,glycine
-91.0,153.1,glycine
-79.4,166.1,glycine
104.4,-24.3,glycine
-67.7,-27.6,glycine
-54.7,-42.9,glycine
-169.3,-171.8,glycine
75.9,8.1,glycine
-57.7,-36.2,glycine
97.0,-25.8,glycine
88.7,-176.8,glycine
-67.5,-25.6,glycine
114.4,-16.8,glycine
-69.2,-27.9,glycine
-65.0,-33.4,glycine
80.5,174.6,glycine
-68.4,176.9,glycine
-75.0,-26.3,glycine
53.8,20.5,glycine
84.8,-177.0,glycine
69.0,17.5,glycine
127.0,-36.1,glycine
69.0,23.1,glycine
73.9,11.7,glycine
-70.8,-173.3,glycine
96.7,-2.8,glycine
86.8,-172.0,glycine
91.0,166.8,glycine
73.7,179.8,glycine
-54.5,-48.7,glycine
67.5,8.4,glycine
-63.3,-53.5,glycine
75.7,17.0,glycine
-58.3,-46.2,glycine
98.9,-7.7,glycine
-66.1,-28.8,glycine
113.7,-152.9,glycine
-176.5,168.0,glycine
-63.8,-35.1,glycine
-177.8,-179.4,glycine
102.6,-13.5,glycine
-83.7,-7.4,glycine
84.3,-9.3,glycine
58.1,11.0,glycine
80.1,12.4,glycine
68.3,157.5,glycine
-69.9,-42.5,glycine
86.7,6.7,glycine
86.3,-9.5,glycine
-84.3,-35.5,glycine
-62.9,-53.3,glycine
76.5,7.2,glycine
80.7,172.3,glycine
64.6,34.1,glycine
45.2,62.4,glycine
-63.7,-42.2,glycine
-83.7,172.6,glycine
-74.7,160.2,glycine
98.0,-8.6,glycine
98.7,-1.6,glycine
-67.0,-50.3,glycine
-64.5,152.9,glycine
81.9,15.1,glycine
-66.8,-43.1,glycine
67.8,1.5,glycine
69.8,-175.4,glycine
-172.7,149.7,glycine
86.4,-20.6,glycine
94.4,-140.1,glycine
55.6,33.1,glycine
69.0,29.8,glycine
-72.8,-47.2,glycine
80.2,24.8,glycine
-74.2,-179.4,glycine
-161.9,179.6,glycine
68.9,169.9,glycine
67.7,180.0,glycine
-50.1,157.9,glycine
70.1,11.4,glycine
63.0,31.4,glycine
83.3,0.6,glycine
-167.6,177.4,glycine
-100.9,-161.5,glycine
71.8,38.8,glycine
-67.0,-31.2,glycine
78.8,-0.5,glycine
77.9,23.8,glycine
-66.8,-36.8,glycine
80.4,8.3,glycine
61.6,-168.8,glycine
-55.6,-40.9,glycine
174.9,157.9,glycine
101.9,-29.5,glycine
45.0,34.9,glycine
66.9,21.1,glycine
-50.9,-53.2,glycine
-69.2,-45.2,glycine
81.4,-153.8,glycine
178.8,169.9,glycine
107.7,-149.0,glycine
-57.3,-51.7,glycine
58.5,162.7,glycine
99.5,176.3,glycine
-86.6,-26.0,glycine
67.7,-177.1,glycine
-44.7,-52.0,glycine
85.8,17.9,glycine
-54.3,-46.0,glycine
168.9,175.7,glycine
-80.1,-30.8,glycine
-57.2,-50.3,glycine
-94.6,164.7,glycine
-141.4,162.2,glycine
105.4,-31.4,glycine
82.2,-4.3,glycine
-57.5,-41.2,glycine
-65.6,-30.0,glycine
95.2,11.9,glycine
62.6,15.4,glycine
96.4,-12.7,glycine
126.6,154.1,glycine
-164.7,171.2,glycine
-65.3,-35.3,glycine
-56.3,-35.7,glycine
71.2,-165.1,glycine
-57.4,-48.3,glycine
-87.7,179.1,glycine
96.0,5.8,glycine
-67.9,-41.9,glycine
-53.6,-59.6,glycine
52.2,33.1,glycine
-58.5,-48.6,glycine
98.7,9.4,glycine
82.8,-5.2,glycine
90.0,-10.1,glycine
-162.3,-165.6,glycine
75.0,9.3,glycine
93.9,140.1,glycine
82.7,7.9,glycine
92.6,-2.0,glycine
78.7,-171.8,glycine
89.7,168.4,glycine
84.6,16.9,glycine
106.8,-15.7,glycine
95.5,-0.3,glycine
83.7,-10.4,glycine
41.8,172.8,glycine
-76.1,160.7,glycine
-49.9,-46.1,glycine
82.4,14.3,glycine
98.3,-15.9,glycine
-173.6,160.5,glycine
88.6,153.4,glycine
108.6,-33.0,glycine
-72.6,-164.1,glycine
94.3,-18.9,glycine
-55.8,-49.1,glycine
-96.4,161.7,glycine
111.4,3.5,glycine
91.0,-11.9,glycine
-102.1,153.2,glycine
87.4,-5.1,glycine
91.2,-0.3,glycine
-100.7,166.5,glycine
80.5,-8.7,glycine
-59.3,-21.1,glycine
74.3,10.0,glycine
-71.1,-39.5,glycine
175.2,-164.9,glycine
92.4,-1.3,glycine
73.3,21.5,glycine
68.3,10.7,glycine
-88.8,173.3,glycine
56.2,28.5,glycine
-58.6,-48.7,glycine
93.3,-9.9,glycine
-73.7,-35.0,glycine
75.6,173.9,glycine
87.7,20.9,glycine
53.4,21.6,glycine
-66.1,-56.4,glycine
-53.3,-31.7,glycine
-51.3,-53.9,glycine
-77.0,-35.6,glycine
-70.2,-48.3,glycine
-61.2,-37.3,glycine
99.5,-151.2,glycine
84.3,-1.1,glycine
-62.9,-36.7,glycine
-72.3,142.7,glycine
72.1,17.7,glycine
-48.4,-50.8,glycine
89.1,-12.6,glycine
66.1,37.5,glycine
-85.7,147.8,glycine
63.3,-1.1,glycine
101.6,173.5,glycine
122.2,-28.9,glycine
-73.6,179.8,glycine
-101.9,-174.7,glycine
-76.1,-42.0,glycine
86.7,-129.3,glycine
-67.8,-28.2,glycine
-78.5,158.0,glycine
-65.4,-42.7,glycine
91.0,-1.6,glycine
-164.5,167.7,glycine
113.0,145.3,glycine
-69.0,-39.3,glycine
-65.3,-43.5,glycine
-51.2,-167.3,glycine
-68.8,-41.1,glycine
80.2,5.2,glycine
-91.1,156.2,glycine
112.8,155.6,glycine
179.6,-175.0,glycine
-174.8,170.4,glycine
-53.9,-47.5,glycine
89.6,-170.6,glycine
82.2,2.0,glycine
-70.8,-37.1,glycine
-52.5,-46.9,glycine
-70.2,-171.9,glycine
86.4,-20.5,glycine
-67.7,-175.8,glycine
77.1,174.0,glycine
89.2,-17.4,glycine
77.2,14.3,glycine
-154.8,175.4,glycine
84.2,-8.2,glycine
85.1,10.9,glycine
83.4,5.7,glycine
-55.4,-35.2,glycine
88.8,2.0,glycine
48.1,28.8,glycine
-179.8,-177.3,glycine
51.7,48.4,glycine
-166.4,-179.1,glycine
78.9,-0.4,glycine
72.2,7.6,glycine
57.4,22.2,glycine
-83.8,-169.3,glycine
-70.1,-31.9,glycine
102.2,-8.7,glycine
-67.5,-43.5,glycine
79.2,-159.4,glycine
46.9,47.4,glycine
-94.3,173.0,glycine
-78.4,-24.8,glycine
82.2,19.0,glycine
68.5,16.2,glycine
86.6,-4.3,glycine
80.5,18.4,glycine
-51.1,-41.5,glycine
72.1,166.2,glycine
45.9,177.6,glycine
-68.7,-27.9,glycine
-69.5,-31.6,glycine
68.6,11.9,glycine
60.8,28.6,glycine
60.7,28.3,glycine
79.5,2.2,glycine
88.0,4.6,glycine
-66.1,-55.8,glycine
-61.2,175.5,glycine
84.3,-6.6,glycine
102.2,-172.5,glycine
-99.7,135.4,glycine
69.8,27.0,glycine
-67.0,-40.4,glycine
-63.2,-61.3,glycine
-114.6,165.5,glycine
-73.1,170.4,glycine
-78.1,-32.2,glycine
64.8,-176.0,glycine
-99.1,169.5,glycine
76.0,9.2,glycine
-100.9,-178.0,glycine
-56.6,-44.6,glycine
-61.9,-42.0,glycine
75.0,163.9,glycine
-72.6,-35.6,glycine
-89.6,149.5,glycine
78.4,11.9,glycine
-64.7,-41.1,glycine
57.8,40.4,glycine
64.2,33.4,glycine
-67.5,-31.6,glycine
-58.0,-40.3,glycine
69.0,34.3,glycine
86.5,-5.5,glycine
-66.2,-40.2,glycine
68.6,18.9,glycine
80.0,12.2,glycine
155.0,170.0,glycine
98.1,-24.5,glycine
60.1,130.1,glycine
68.9,10.3,glycine
-60.6,-179.3,glycine
-63.8,-33.5,glycine
-92.5,-170.0,glycine
98.6,5.5,glycine
82.0,174.4,glycine
172.2,177.2,glycine
43.4,26.7,glycine
-98.2,176.8,glycine
89.2,3.6,glycine
85.9,151.4,glycine
60.8,19.3,glycine
91.9,4.8,glycine
76.4,154.3,glycine
-64.2,-40.1,glycine
101.5,-21.5,glycine
-51.2,150.5,glycine
86.6,-1.6,glycine
-83.7,142.9,glycine
-74.0,-53.7,glycine
-81.4,-172.4,glycine
77.9,7.0,glycine
84.8,5.9,glycine
-58.2,-43.9,glycine
81.8,-5.1,glycine
103.8,-158.7,glycine
-75.5,-41.1,glycine
61.7,14.1,glycine
-70.2,-35.1,glycine
-79.0,159.4,glycine
-88.5,158.3,glycine
71.4,21.1,glycine
94.6,-13.8,glycine
92.6,-174.8,glycine
67.5,38.3,glycine
95.3,-165.5,glycine
-61.6,-42.5,glycine
-101.9,170.2,glycine
-72.0,-31.4,glycine
89.5,6.7,glycine
72.0,167.6,glycine
92.9,-175.8,glycine
175.0,-179.2,glycine
79.5,13.1,glycine
98.9,-26.5,glycine
77.1,13.8,glycine
97.3,-15.2,glycine
91.1,1.6,glycine
93.6,176.2,glycine
85.6,-2.3,glycine
119.7,172.7,glycine
67.1,24.1,glycine
-57.1,-25.6,glycine
59.7,11.3,glycine
57.1,28.1,glycine
-60.0,-54.8,glycine
-55.1,-65.5,glycine
68.0,-169.0,glycine
-71.8,172.9,glycine
-59.8,-43.2,glycine
-52.6,-49.0,glycine
-69.4,175.8,glycine
63.3,36.4,glycine
-63.9,-41.2,glycine
97.1,-15.6,glycine
-56.8,-44.3,glycine
73.5,-178.2,glycine
-61.2,-42.9,glycine
77.6,14.0,glycine
76.6,163.8,glycine
75.9,7.2,glycine
-82.8,-179.9,glycine
64.5,17.6,glycine
-54.2,-63.3,glycine
76.9,26.8,glycine
89.2,3.2,glycine
-55.9,-53.2,glycine
-62.0,-32.9,glycine
112.5,-16.2,glycine
-94.2,151.4,glycine
84.3,-19.3,glycine
92.4,-5.7,glycine
-65.4,-44.6,glycine
-76.7,-36.2,glycine
47.8,154.3,glycine
104.4,-17.2,glycine
-61.9,-45.3,ile-val
-59.4,-56.4,ile-val
-76.6,20.8,ile-val
-68.5,-33.6,ile-val
-131.9,126.8,ile-val
-71.1,123.2,ile-val
-52.4,-54.3,ile-val
-54.5,-58.4,ile-val
-71.6,-44.0,ile-val
-94.0,110.1,ile-val
-63.3,-52.2,ile-val
-114.6,146.0,ile-val
-97.3,148.3,ile-val
-100.2,128.1,ile-val
-107.2,142.9,ile-val
-51.6,-48.3,ile-val
-118.3,133.2,ile-val
-129.0,154.8,ile-val
-137.7,118.0,ile-val
-57.7,-33.3,ile-val
-95.7,126.6,ile-val
-111.6,118.9,ile-val
-102.2,129.6,ile-val
-74.6,-45.9,ile-val
-67.1,-43.9,ile-val
-67.1,-37.5,ile-val
-67.0,-43.3,ile-val
-67.9,-39.7,ile-val
-115.6,138.2,ile-val
-114.4,-34.3,ile-val
-150.0,103.3,ile-val
-66.1,-41.1,ile-val
-58.8,-50.9,ile-val
-52.6,-42.2,ile-val
-121.2,131.2,ile-val
-97.1,-44.2,ile-val
-63.1,-35.9,ile-val
-53.8,-42.6,ile-val
-71.7,-30.1,ile-val
-131.5,135.4,ile-val
-128.2,137.8,ile-val
-64.6,-40.0,ile-val
-121.0,129.1,ile-val
-64.3,-59.2,ile-val
-78.4,-58.4,ile-val
-116.5,114.5,ile-val
-137.6,148.6,ile-val
-135.9,136.7,ile-val
-61.2,-42.4,ile-val
-159.1,122.2,ile-val
-123.8,114.1,ile-val
-102.9,132.6,ile-val
-121.2,128.8,ile-val
-112.0,95.7,ile-val
-125.9,122.2,ile-val
-97.1,131.3,ile-val
-130.7,133.5,ile-val
-108.4,121.7,ile-val
-54.9,-53.7,ile-val
-106.8,123.0,ile-val
-56.5,-52.8,ile-val
-131.7,108.6,ile-val
-110.8,123.1,ile-val
-90.3,140.4,ile-val
-67.6,-29.1,ile-val
-114.3,136.1,ile-val
-69.4,-37.7,ile-val
-80.0,133.0,ile-val
-144.8,124.7,ile-val
-115.8,128.8,ile-val
-93.1,127.5,ile-val
-115.4,135.9,ile-val
-130.1,132.3,ile-val
-75.5,-44.4,ile-val
-70.0,-40.0,ile-val
-83.7,-33.4,ile-val
-81.0,117.5,ile-val
-108.7,120.8,ile-val
-118.8,106.9,ile-val
-70.5,-30.5,ile-val
-62.0,-45.2,ile-val
-106.7,125.3,ile-val
-87.0,-22.4,ile-val
-135.2,118.3,ile-val
-103.1,126.9,ile-val
-66.7,-46.9,ile-val
-162.1,123.0,ile-val
-64.9,-44.5,ile-val
-65.2,-49.4,ile-val
-63.3,-48.6,ile-val
-108.7,142.9,ile-val
-115.0,139.4,ile-val
-66.4,-47.1,ile-val
-62.0,-28.3,ile-val
-66.4,-42.8,ile-val
-100.1,157.1,ile-val
-57.1,-48.2,ile-val
-54.6,-51.2,ile-val
-95.7,118.0,ile-val
-62.2,-41.9,ile-val
-123.3,140.1,ile-val
-94.4,137.3,ile-val
-131.8,113.0,ile-val
-59.0,-42.7,ile-val
-115.5,141.0,ile-val
-62.0,-41.2,ile-val
-73.9,-37.3,ile-val
-120.0,132.9,ile-val
-113.0,144.0,ile-val
-90.1,159.2,ile-val
-65.2,-53.0,ile-val
-60.4,100.4,ile-val
-69.0,-36.3,ile-val
-142.1,121.9,ile-val
-127.9,140.3,ile-val
-108.9,121.3,ile-val
-111.1,-18.2,ile-val
-55.8,-42.7,ile-val
-118.0,-36.4,ile-val
-72.8,-43.3,ile-val
-47.8,-46.9,ile-val
-98.8,139.9,ile-val
-114.9,115.8,ile-val
-101.4,126.6,ile-val
-68.7,-37.3,ile-val
-133.3,102.1,ile-val
-113.7,150.1,ile-val
-130.3,115.2,ile-val
-140.3,108.6,ile-val
-55.2,118.7,ile-val
-110.2,130.1,ile-val
-63.1,-44.8,ile-val
-95.1,-22.0,ile-val
-58.9,-55.7,ile-val
-89.6,106.6,ile-val
-94.5,-24.3,ile-val
-88.1,130.9,ile-val
-58.7,-45.0,ile-val
-80.4,137.7,ile-val
-112.2,111.4,ile-val
-68.0,-49.1,ile-val
-105.6,117.5,ile-val
-150.8,113.2,ile-val
-131.4,122.1,ile-val
-105.3,-15.7,ile-val
-62.1,131.5,ile-val
-76.8,-39.2,ile-val
-95.5,-24.3,ile-val
-76.6,-34.4,ile-val
-64.2,-32.3,ile-val
-59.0,-31.1,ile-val
-128.3,-48.5,ile-val
-42.4,-49.4,ile-val
-120.3,140.5,ile-val
-73.4,-49.3,ile-val
-140.5,135.2,ile-val
-130.1,123.1,ile-val
-58.7,-45.5,ile-val
-105.9,141.7,ile-val
-101.8,121.1,ile-val
-58.6,-33.3,ile-val
-83.3,147.5,ile-val
-83.8,-34.9,ile-val
-113.0,99.7,ile-val
-59.3,-36.4,ile-val
-53.4,-53.2,ile-val
-68.0,-35.4,ile-val
-108.7,118.2,ile-val
-62.1,-50.4,ile-val
-96.6,134.5,ile-val
-154.0,112.8,ile-val
-75.0,130.6,ile-val
-106.4,106.9,ile-val
-61.8,-54.7,ile-val
-78.2,153.0,ile-val
-138.3,136.7,ile-val
-53.0,-41.5,ile-val
-128.7,136.6,ile-val
-70.3,-41.3,ile-val
-124.2,126.9,ile-val
-79.2,134.8,ile-val
-48.0,-49.1,ile-val
-117.7,116.4,ile-val
-100.1,114.4,ile-val
-57.1,-54.4,ile-val
-50.9,-37.8,ile-val
-103.4,122.6,ile-val
-67.0,-41.4,ile-val
-141.7,-42.8,ile-val
-54.9,111.3,ile-val
-75.5,-33.5,ile-val
-113.8,132.7,ile-val
-64.1,-36.1,ile-val
-57.5,-50.1,ile-val
-68.2,-33.6,ile-val
-119.4,129.2,ile-val
-51.5,-50.8,ile-val
-81.3,-42.6,ile-val
-75.4,132.1,ile-val
-120.1,136.4,ile-val
-62.8,-53.2,ile-val
-54.1,-43.6,ile-val
-63.8,-35.1,ile-val
-98.2,122.4,ile-val
-109.9,127.3,ile-val
-64.1,-45.0,ile-val
-103.6,112.3,ile-val
-67.9,-50.6,ile-val
-67.5,-39.4,ile-val
-77.7,-33.5,ile-val
-125.1,-43.9,ile-val
-116.8,136.8,ile-val
-107.9,141.8,ile-val
-64.5,-43.6,ile-val
-98.8,135.8,ile-val
-48.2,-56.0,ile-val
-124.7,119.2,ile-val
-99.9,133.7,ile-val
-60.0,116.4,ile-val
-129.7,143.8,ile-val
-108.0,106.9,ile-val
-113.9,128.9,ile-val
-70.1,-42.5,ile-val
-87.7,-17.8,ile-val
-117.7,109.4,ile-val
-65.4,-45.8,ile-val
-55.9,-42.0,ile-val
-105.5,124.8,ile-val
-134.2,122.5,ile-val
-55.9,-51.0,ile-val
-75.2,-45.3,ile-val
-62.8,-42.0,ile-val
-118.0,119.7,ile-val
-65.3,-41.4,ile-val
-100.8,154.4,ile-val
-77.2,-35.0,ile-val
-57.2,-53.3,ile-val
-128.5,-53.0,ile-val
-100.7,130.2,ile-val
-118.3,130.6,ile-val
-110.7,117.6,ile-val
-92.0,124.0,ile-val
-109.2,136.5,ile-val
-79.8,114.9,ile-val
-139.9,111.9,ile-val
-134.6,108.2,ile-val
-75.5,126.7,ile-val
-102.8,115.6,ile-val
-118.4,120.9,ile-val
-103.7,-52.1,ile-val
-107.6,127.0,ile-val
-67.9,-44.6,ile-val
-65.7,-37.5,ile-val
-59.6,-44.1,ile-val
-63.6,-43.7,ile-val
-120.3,135.9,ile-val
-115.5,-24.5,ile-val
-104.2,135.5,ile-val
-106.9,135.0,ile-val
-135.3,158.7,ile-val
-60.2,-53.0,ile-val
-106.8,-27.0,ile-val
-70.3,-39.8,ile-val
-64.6,-44.8,ile-val
-65.7,-40.3,ile-val
-143.6,123.0,ile-val
-59.2,-47.6,ile-val
-122.2,155.3,ile-val
-90.7,135.9,ile-val
-112.0,-23.5,ile-val
-87.9,134.9,ile-val
-120.0,138.2,ile-val
-133.6,143.4,ile-val
-113.6,126.2,ile-val
-166.1,138.0,ile-val
-103.2,-42.1,ile-val
-74.3,-39.0,ile-val
-124.0,126.8,ile-val
-72.6,-51.7,ile-val
-108.9,138.9,ile-val
-57.2,-55.6,ile-val
-126.4,131.2,ile-val
-71.0,-33.1,ile-val
-112.2,105.8,ile-val
-70.6,-43.9,ile-val
-101.4,136.8,ile-val
-111.5,125.3,ile-val
-118.1,142.9,ile-val
-67.3,-56.7,ile-val
-142.2,123.4,ile-val
-131.8,127.4,ile-val
-72.9,-49.6,ile-val
-112.3,115.0,ile-val
-104.0,120.8,ile-val
-63.6,-42.0,ile-val
-52.9,-46.8,ile-val
-75.8,115.0,ile-val
-111.2,126.2,ile-val
-113.1,140.3,ile-val
-111.7,118.3,ile-val
-109.2,125.0,ile-val
-61.6,-43.4,ile-val
-123.2,137.6,ile-val
-80.0,124.3,ile-val
-88.0,120.6,ile-val
-62.1,-31.7,ile-val
-63.2,-43.9,ile-val
-59.1,-43.9,ile-val
-113.6,133.8,ile-val
-94.4,131.2,ile-val
-111.6,128.2,ile-val
-51.7,-36.3,ile-val
-61.5,-44.6,ile-val
-132.7,122.6,ile-val
-105.2,124.5,ile-val
-61.9,-48.8,ile-val
-66.2,-37.6,ile-val
-106.8,137.7,ile-val
-70.5,-35.2,ile-val
-60.3,-45.9,ile-val
-95.3,129.5,ile-val
-118.7,-51.2,ile-val
-84.8,130.9,ile-val
-71.1,-52.7,ile-val
-77.7,-10.5,ile-val
-97.1,130.4,ile-val
-137.5,112.4,ile-val
-105.7,127.6,ile-val
-70.9,-24.8,ile-val
-71.5,133.6,ile-val
-122.0,143.4,ile-val
-106.4,135.7,ile-val
-110.3,118.9,ile-val
-101.2,144.9,ile-val
-63.8,128.0,ile-val
-101.9,-30.3,ile-val
-68.7,-47.1,ile-val
-159.8,139.5,ile-val
-68.9,-35.4,ile-val
-63.1,-36.6,ile-val
-68.8,150.7,ile-val
-161.1,122.8,ile-val
-123.8,115.3,ile-val
-102.4,131.4,ile-val
-112.4,115.8,ile-val
-70.0,-33.4,ile-val
-54.3,-44.3,ile-val
-128.2,146.8,ile-val
-72.2,-28.9,ile-val
-105.0,112.3,ile-val
-90.8,119.6,ile-val
-112.1,106.1,ile-val
-125.2,-31.7,ile-val
-64.9,-47.3,ile-val
-156.0,128.4,ile-val
-102.5,142.1,ile-val
-127.0,113.5,ile-val
-62.3,-37.7,ile-val
-88.2,138.4,ile-val
-130.0,123.1,ile-val
-70.4,-35.8,ile-val
-111.0,131.6,ile-val
-115.1,133.9,ile-val
-132.7,121.6,ile-val
-58.6,-38.6,ile-val
-61.0,-28.2,ile-val
-61.4,-50.1,ile-val
-118.1,114.1,ile-val
-115.7,119.9,ile-val
-63.4,-46.7,ile-val
-59.1,-34.4,ile-val
-75.9,141.2,ile-val
-115.3,133.8,ile-val
-116.9,126.3,ile-val
-79.7,134.6,ile-val
-131.3,125.2,ile-val
-102.8,138.0,ile-val
-139.8,116.6,ile-val
-57.1,-52.1,ile-val
-117.4,127.3,ile-val
-78.2,136.9,ile-val
-114.0,127.3,ile-val
-101.4,117.2,ile-val
-59.5,-54.1,ile-val
-65.9,-45.4,ile-val
-58.1,-56.9,ile-val
-95.8,-32.5,ile-val
-58.4,-44.1,ile-val
-75.9,-31.3,ile-val
-124.9,144.9,ile-val
-95.8,-49.1,ile-val
-58.4,-49.7,ile-val
-141.9,114.5,ile-val
-84.2,137.9,ile-val
-121.4,125.2,ile-val
-60.1,-51.2,ile-val
-59.8,-51.0,ile-val
-125.8,138.5,ile-val
-58.3,-44.1,ile-val
-61.7,-46.7,ile-val
-124.6,133.3,ile-val
-92.0,138.7,ile-val
-98.1,126.3,ile-val
-115.7,125.7,ile-val
-63.3,-43.9,ile-val
-136.6,118.1,ile-val
-101.6,145.1,ile-val
-66.5,-39.9,ile-val
-103.8,129.8,ile-val
-81.0,135.1,ile-val
-61.9,-44.0,ile-val
-67.9,-40.1,ile-val
-60.8,-39.1,ile-val
-65.1,-45.2,ile-val
-126.8,123.5,ile-val
-105.3,124.5,ile-val
-77.6,-41.5,ile-val
-90.3,128.8,ile-val
-63.8,-31.5,ile-val
-54.0,-40.6,ile-val
-129.0,119.4,ile-val
178.7,112.6,ile-val
-67.1,-56.0,ile-val
-97.1,129.5,ile-val
-97.2,131.6,ile-val
-106.5,129.2,ile-val
-135.5,3.8,ile-val
-118.9,102.4,ile-val
-105.3,138.6,ile-val
-101.9,123.1,ile-val
-132.1,108.5,ile-val
-63.3,-39.8,ile-val
-107.7,-59.3,ile-val
-102.7,109.6,ile-val
-113.3,137.8,ile-val
-111.5,125.6,ile-val
-63.0,-43.7,ile-val
-68.0,-42.1,ile-val
-92.1,-29.2,ile-val
-58.8,-37.2,ile-val
-100.8,148.1,ile-val
-119.0,-26.3,ile-val
-126.1,140.4,ile-val
-93.0,115.5,ile-val
-102.4,122.0,ile-val
-97.0,-48.7,ile-val
-132.1,134.1,ile-val
-112.3,137.4,ile-val
-52.0,-50.1,ile-val
-125.4,127.7,ile-val
-72.6,-35.9,ile-val
-138.8,124.5,ile-val
-104.6,141.8,ile-val
-63.6,-43.1,ile-val
-102.9,123.0,ile-val
-95.6,-42.6,ile-val
-53.9,-41.4,ile-val
-73.0,-49.1,ile-val
-62.2,-40.3,ile-val
-86.6,135.2,ile-val
-64.3,-59.6,ile-val
-61.6,-52.6,ile-val
-99.1,125.8,ile-val
-128.3,137.8,ile-val
-93.4,120.5,ile-val
-71.7,-37.6,ile-val
-109.3,101.8,ile-val
-67.9,-38.6,ile-val
-67.4,-27.6,ile-val
-70.1,-44.1,ile-val
-117.2,126.2,ile-val
-92.7,134.1,ile-val
-61.4,-38.7,ile-val
-65.9,-48.7,ile-val
-113.0,132.2,ile-val
-95.0,137.4,ile-val
-130.1,143.3,ile-val
-128.8,148.6,ile-val
-129.2,113.2,ile-val
-77.8,-43.5,ile-val
-61.3,-52.5,ile-val
-104.1,146.0,ile-val
-122.1,130.8,ile-val
-117.2,125.8,ile-val
-137.2,120.4,ile-val
-118.0,-35.8,ile-val
-58.0,-45.2,ile-val
-59.3,-52.8,ile-val
-149.6,129.5,ile-val
-98.1,136.7,ile-val
-117.9,125.0,ile-val
-56.8,-24.3,ile-val
-121.8,174.7,ile-val
-121.5,-56.3,ile-val
-107.2,137.4,ile-val
-111.1,119.3,ile-val
-61.3,-37.3,ile-val
-60.0,-40.2,ile-val
-55.2,-49.7,ile-val
-124.3,110.0,ile-val
-86.3,135.1,ile-val
-81.9,136.4,ile-val
-75.6,-33.3,ile-val
-91.0,118.4,ile-val
-110.7,108.0,ile-val
-56.3,-56.5,ile-val
-122.3,112.6,ile-val
-66.2,-46.7,ile-val
-107.4,124.9,ile-val
-57.0,-53.7,ile-val
-93.5,126.6,ile-val
-108.0,114.2,ile-val
-96.0,123.7,ile-val
-122.8,109.5,ile-val
-149.4,129.4,ile-val
-71.1,-54.1,ile-val
-123.2,108.8,ile-val
-87.4,127.9,ile-val
-62.1,-43.8,ile-val
-57.8,-39.5,ile-val
-101.5,-25.0,ile-val
-114.7,134.5,ile-val
-110.6,120.1,ile-val
-63.7,-34.5,ile-val
-75.4,-34.1,ile-val
-102.2,110.9,ile-val
-82.8,-54.0,ile-val
-71.0,-38.3,ile-val
-63.6,-46.4,ile-val
-127.1,-36.2,ile-val
-116.8,121.6,ile-val
-73.6,-38.5,ile-val
-80.9,128.3,ile-val
-74.9,112.5,ile-val
-118.0,-14.0,ile-val
-99.1,132.1,ile-val
-63.0,-40.0,ile-val
-64.2,-42.0,ile-val
-153.6,123.2,ile-val
-102.4,116.5,ile-val
-120.0,133.1,ile-val
-109.6,116.1,ile-val
-117.9,-48.1,ile-val
-58.4,-41.1,ile-val
-59.0,-37.6,ile-val
-91.4,129.5,ile-val
-117.1,-53.7,ile-val
-120.4,146.5,ile-val
-76.9,134.3,ile-val
-108.3,-47.5,ile-val
-115.0,146.3,ile-val
-56.4,-42.9,ile-val
-66.7,-41.5,ile-val
-67.3,-51.4,ile-val
-74.3,-37.3,ile-val
-113.7,148.3,ile-val
-112.4,136.2,ile-val
-95.1,133.5,ile-val
-61.2,-36.3,ile-val
-125.9,133.4,ile-val
-72.9,-42.2,ile-val
-74.7,-35.9,ile-val
-116.4,-18.4,ile-val
-98.8,134.9,ile-val
-108.2,-21.1,ile-val
-62.8,-46.4,ile-val
-123.8,118.0,ile-val
-108.4,153.2,ile-val
-123.6,117.6,ile-val
-111.4,132.3,ile-val
-59.9,-50.4,ile-val
-57.4,-57.1,ile-val
-84.8,-63.1,ile-val
-62.9,-45.0,ile-val
-123.1,125.5,ile-val
-153.7,144.6,ile-val
-110.4,133.6,ile-val
-65.2,-44.7,ile-val
-143.5,115.0,ile-val
-93.4,128.7,ile-val
-69.6,-49.3,ile-val
-53.7,-52.6,ile-val
-88.3,119.8,ile-val
-130.2,135.8,ile-val
-112.1,110.4,ile-val
-102.3,133.3,ile-val
-115.2,119.6,ile-val
-139.0,-19.7,ile-val
-112.6,111.1,ile-val
-144.8,110.9,ile-val
-117.9,122.7,ile-val
-125.4,123.5,ile-val
-60.3,-48.6,ile-val
-119.2,135.5,ile-val
-140.0,132.6,ile-val
-93.9,-80.5,ile-val
-102.2,113.5,ile-val
-134.6,133.1,ile-val
-109.3,128.0,ile-val
-93.2,-19.5,ile-val
-133.4,117.2,ile-val
-120.7,127.1,ile-val
-60.9,-37.9,ile-val
-66.7,-41.1,ile-val
-117.4,-8.1,ile-val
-95.2,133.9,ile-val
-117.9,123.8,ile-val
-81.4,139.5,ile-val
-112.5,141.1,ile-val
-64.3,-44.4,ile-val
-126.1,119.4,ile-val
-66.0,-35.5,ile-val
-54.1,-54.3,ile-val
-94.6,143.0,ile-val
-100.9,147.2,ile-val
-70.0,-51.4,ile-val
-63.6,-42.1,ile-val
-92.2,-57.6,ile-val
-54.6,-58.5,ile-val
-98.3,146.1,ile-val
-101.9,146.4,ile-val
-52.4,-43.4,ile-val
-77.4,-35.3,ile-val
-80.5,-7.2,ile-val
-105.0,142.3,ile-val
-120.8,137.6,ile-val
-68.6,-53.9,ile-val
-57.2,-46.8,ile-val
-94.1,125.7,ile-val
-65.4,-22.0,ile-val
-64.6,-32.3,ile-val
-135.1,105.9,ile-val
-124.3,-64.1,ile-val
-122.5,103.3,ile-val
-59.9,-36.6,ile-val
-60.3,-36.4,ile-val
-134.2,126.3,ile-val
-62.7,-50.0,ile-val
-72.6,-38.8,ile-val
-73.0,-43.5,ile-val
-68.1,-40.6,ile-val
-127.3,114.9,ile-val
-68.1,-43.9,ile-val
-57.2,-36.0,ile-val
-55.4,-34.7,ile-val
-62.5,-56.7,ile-val
-125.0,135.0,ile-val
-71.2,-37.9,ile-val
-107.6,123.2,ile-val
-116.0,-55.7,ile-val
-109.5,119.5,ile-val
-113.8,141.0,ile-val
-64.8,-56.9,ile-val
-132.5,132.2,ile-val
-53.5,-50.9,ile-val
-75.3,-42.6,ile-val
-59.1,-49.5,ile-val
-104.9,114.6,ile-val
-59.4,-54.4,ile-val
-59.8,-60.3,ile-val
-133.1,118.4,ile-val
-78.4,-32.5,ile-val
-45.4,-46.9,ile-val
-58.2,-44.2,ile-val
-62.1,-40.1,ile-val
-75.6,-43.8,ile-val
-85.5,129.3,ile-val
-101.7,-29.1,ile-val
-125.0,-60.0,ile-val
-52.5,-47.5,ile-val
-114.9,132.7,ile-val
-69.7,-49.5,ile-val
-115.6,119.0,ile-val
-56.6,-52.4,ile-val
-57.7,-54.6,ile-val
-135.9,137.9,ile-val
-129.3,128.6,ile-val
-65.3,-49.6,ile-val
-124.9,-36.5,ile-val
-88.1,120.3,ile-val
-66.7,-32.9,ile-val
-81.5,128.1,ile-val
-61.8,-51.2,ile-val
-96.4,111.1,ile-val
-64.8,-40.3,ile-val
-148.4,128.3,ile-val
-72.6,-47.6,ile-val
-70.8,-35.8,ile-val
-51.3,-43.9,ile-val
-73.0,-37.2,ile-val
-129.1,114.2,ile-val
-123.5,129.5,ile-val
-63.1,-56.8,ile-val
-63.2,-45.2,ile-val
-65.0,-14.4,ile-val
-96.0,-49.5,ile-val
-73.5,-39.3,ile-val
-119.7,134.2,ile-val
-71.5,-44.9,ile-val
-119.5,-9.7,ile-val
-114.4,137.1,ile-val
-108.5,144.0,ile-val
-70.4,-45.1,ile-val
-77.3,-40.5,ile-val
-143.3,112.6,ile-val
-107.7,127.2,ile-val
-71.9,-42.9,ile-val
-121.0,123.2,ile-val
-117.2,132.9,ile-val
-74.8,-47.4,ile-val
-100.4,133.3,ile-val
-53.8,-46.4,ile-val
-121.8,121.7,ile-val
-118.4,138.2,ile-val
-105.7,136.7,ile-val
-107.1,123.2,ile-val
-57.2,-52.2,ile-val
-53.0,-44.8,ile-val
-52.5,-47.1,ile-val
-77.0,132.3,ile-val
-123.8,128.9,ile-val
-69.5,-49.9,ile-val
-57.3,-36.0,ile-val
-107.2,118.0,ile-val
-110.4,132.1,ile-val
-72.4,-45.8,ile-val
-155.1,148.5,ile-val
-92.2,120.0,ile-val
-121.0,135.0,ile-val
-60.4,-55.8,ile-val
-69.2,-44.3,ile-val
-59.4,-55.4,ile-val
-101.4,139.2,ile-val
-81.9,124.7,ile-val
-114.5,114.2,ile-val
-131.7,116.2,ile-val
-109.2,124.0,ile-val
-100.4,137.5,ile-val
-108.7,134.6,ile-val
-125.4,-45.7,ile-val
-111.6,122.1,ile-val
-61.6,-48.3,ile-val
-66.8,-46.1,ile-val
-137.0,128.8,ile-val
-60.6,-35.8,ile-val
-127.5,132.6,ile-val
-102.6,107.7,ile-val
-115.4,151.7,ile-val
-111.2,-53.5,ile-val
-81.0,-45.3,ile-val
-79.3,-37.6,ile-val
-156.2,127.9,ile-val
-111.1,125.7,ile-val
-56.7,-40.6,ile-val
-116.2,117.9,ile-val
-116.4,120.4,ile-val
-136.6,130.0,ile-val
-55.6,-56.3,ile-val
-66.9,-50.8,ile-val
-107.9,100.2,ile-val
-106.0,142.0,ile-val
-59.5,-54.7,ile-val
-110.2,124.0,ile-val
-77.5,-45.3,ile-val
-119.6,107.1,ile-val
-58.5,-46.6,ile-val
-70.3,-49.6,ile-val
-86.8,135.7,ile-val
-101.9,97.8,ile-val
-63.6,-36.9,ile-val
-67.1,-32.3,ile-val
-72.0,-29.3,ile-val
-62.5,-48.0,ile-val
-114.4,-38.0,ile-val
-93.2,119.8,ile-val
-107.6,140.9,ile-val
-120.1,140.4,ile-val
-96.1,134.8,ile-val
-108.9,-1.7,ile-val
-105.8,125.2,ile-val
-123.1,5.5,ile-val
-122.9,127.4,ile-val
-52.5,-50.6,ile-val
-74.5,-24.7,ile-val
-96.0,100.2,ile-val
-85.7,130.2,ile-val
-136.7,144.2,ile-val
-149.4,151.5,ile-val
-108.1,144.9,ile-val
-95.2,145.0,ile-val
-65.9,-42.2,ile-val
-103.4,114.8,ile-val
-67.0,-43.3,ile-val
-99.3,123.7,ile-val
-87.7,-6.3,ile-val
-57.7,-47.5,ile-val
-90.4,122.4,ile-val
-101.2,121.4,ile-val
-78.5,-38.3,ile-val
-67.5,-58.4,ile-val
-83.6,-38.0,ile-val
-85.9,-38.6,ile-val
-99.2,154.4,ile-val
-137.5,129.7,ile-val
-62.8,-51.2,ile-val
-77.3,112.5,ile-val
-141.6,113.2,ile-val
-79.7,-38.4,ile-val
-95.1,137.9,ile-val
-62.2,-40.8,ile-val
-110.5,143.1,ile-val
-84.7,151.2,ile-val
-104.3,137.7,ile-val
-73.2,-36.5,ile-val
-72.6,-42.2,ile-val
-94.1,123.2,ile-val
-69.6,-55.6,ile-val
-75.1,-47.7,ile-val
-67.4,-36.9,ile-val
-69.6,-39.3,ile-val
-58.2,-38.0,ile-val
-112.2,135.2,ile-val
-79.5,109.0,ile-val
-64.5,-43.4,ile-val
-101.6,-19.0,ile-val
-95.8,143.3,ile-val
-61.3,-34.1,ile-val
-111.4,145.9,ile-val
-115.4,132.7,ile-val
-67.1,-49.3,ile-val
-94.3,123.1,ile-val
-108.9,-22.7,ile-val
-99.2,124.3,ile-val
-106.7,122.2,ile-val
-67.1,-44.2,ile-val
-146.7,113.9,ile-val
-68.4,-42.3,ile-val
-88.9,-36.4,ile-val
-104.2,144.4,ile-val
-71.6,-36.1,ile-val
-106.0,127.9,ile-val
-51.2,-50.2,ile-val
-161.4,127.0,ile-val
-101.5,133.9,ile-val
-110.2,124.5,ile-val
-112.6,104.4,ile-val
-102.8,-29.9,ile-val
-65.8,118.1,ile-val
-60.6,-57.1,ile-val
-109.7,142.1,ile-val
-67.8,-40.2,ile-val
-57.9,-45.6,ile-val
-54.6,-42.2,ile-val
-99.1,132.0,ile-val
-107.4,115.1,ile-val
-124.7,135.1,ile-val
-118.2,136.0,ile-val
-65.3,120.5,ile-val
-112.4,112.7,ile-val
-131.1,115.0,ile-val
-130.2,124.2,ile-val
-118.1,121.7,ile-val
-110.0,146.7,ile-val
-99.5,132.4,ile-val
-63.5,-53.6,ile-val
-119.4,119.0,ile-val
-107.9,138.9,ile-val
-74.8,-38.1,ile-val
-128.9,126.1,ile-val
-65.3,-41.6,ile-val
-69.2,-32.2,ile-val
-60.9,-48.9,ile-val
-109.2,121.6,ile-val
-66.0,-39.6,ile-val
-125.3,138.6,ile-val
-63.8,-42.4,ile-val
-67.9,-26.7,ile-val
-59.1,-41.7,ile-val
-59.6,-44.3,ile-val
-61.1,-43.7,ile-val
-59.1,-41.1,ile-val
-58.9,-40.8,ile-val
-58.4,-40.0,ile-val
-124.2,-18.0,ile-val
-85.2,123.3,ile-val
-78.2,-39.1,ile-val
-81.8,139.1,ile-val
-115.0,-39.3,ile-val
-87.5,132.9,ile-val
-92.0,-24.8,ile-val
-66.0,-49.8,ile-val
-63.0,-40.8,ile-val
-60.2,-30.7,ile-val
-60.2,-39.1,ile-val
-106.9,149.5,ile-val
-65.0,-52.1,ile-val
-118.7,121.5,ile-val
-135.1,128.5,ile-val
-131.5,136.7,ile-val
-56.9,-41.1,ile-val
-101.5,138.5,ile-val
-122.7,127.3,ile-val
-102.0,-31.9,ile-val
-65.1,-39.1,ile-val
-57.5,173.3,ile-val
-72.0,140.3,ile-val
-118.8,139.4,ile-val
-71.1,-47.3,ile-val
-62.9,-31.3,ile-val
-59.1,-51.9,ile-val
-52.0,-63.1,ile-val
-51.8,-44.9,ile-val
-98.2,122.9,ile-val
-54.6,-47.7,ile-val
-122.0,125.4,ile-val
-104.2,129.8,ile-val
-64.1,-39.2,ile-val
-98.9,122.0,ile-val
-70.2,-45.7,ile-val
-101.2,147.8,ile-val
-72.6,-37.1,ile-val
-91.0,125.7,ile-val
-115.4,-10.8,ile-val
-66.8,-44.4,ile-val
-150.1,126.0,ile-val
-109.9,134.1,ile-val
-50.0,-54.0,ile-val
-77.0,-35.6,ile-val
-149.2,128.6,ile-val
-69.5,113.6,ile-val
-138.1,129.8,ile-val
-119.3,127.4,ile-val
-100.5,105.4,ile-val
-50.9,-44.5,ile-val
-99.1,-24.9,ile-val
-114.5,152.3,ile-val
-59.3,-43.8,ile-val
-91.2,139.6,ile-val
-127.3,132.5,ile-val
-73.2,-31.5,ile-val
-64.8,-42.5,ile-val
-130.5,127.6,ile-val
-63.5,-66.6,ile-val
-124.4,119.3,ile-val
-60.2,-51.2,ile-val
-132.1,137.9,ile-val
-69.2,-55.2,ile-val
-95.6,128.5,ile-val
-118.2,134.9,ile-val
-126.8,106.7,ile-val
-117.7,3.9,ile-val
-135.2,117.7,ile-val
-99.3,119.5,ile-val
-59.6,-52.7,ile-val
-105.8,131.7,ile-val
-64.7,-34.7,ile-val
-68.7,-39.7,ile-val
-66.6,-43.4,ile-val
-113.2,-21.0,ile-val
-120.6,125.8,ile-val
-91.7,120.5,ile-val
-62.0,-56.0,ile-val
-100.8,136.0,ile-val
-73.6,-50.7,ile-val
-112.5,-18.4,ile-val
-56.1,-49.2,ile-val
-80.4,125.6,ile-val
-99.5,132.6,ile-val
-92.3,116.8,ile-val
-72.4,-41.1,ile-val
-69.6,-42.4,ile-val
-60.0,-57.8,ile-val
-72.4,-45.9,ile-val
-87.8,134.8,ile-val
-52.6,-38.2,ile-val
-133.6,119.7,ile-val
-121.8,126.0,ile-val
-61.3,-37.7,ile-val
-111.9,106.5,ile-val
-127.6,117.2,ile-val
-83.5,1.4,ile-val
-91.8,136.2,ile-val
-109.4,123.4,ile-val
-119.0,117.8,ile-val
-129.5,-38.8,ile-val
-87.1,146.2,ile-val
-107.6,140.6,ile-val
-128.1,-30.2,ile-val
-52.3,-50.8,ile-val
-138.3,150.7,ile-val
-112.6,128.6,ile-val
-101.8,118.6,ile-val
-65.4,-54.5,ile-val
-66.0,-48.2,ile-val
-59.1,-47.6,ile-val
-54.1,-49.5,ile-val
-144.0,136.3,ile-val
-104.9,141.2,ile-val
-67.6,-44.2,ile-val
-74.9,-39.6,ile-val
-95.0,136.7,ile-val
-69.8,-51.5,ile-val
-124.6,104.4,ile-val
-109.6,142.5,ile-val
-96.0,-12.8,ile-val
-114.7,145.9,ile-val
-126.4,122.1,ile-val
-109.0,118.6,ile-val
-77.2,137.4,ile-val
-91.6,-41.9,ile-val
-122.8,126.4,ile-val
-62.9,-39.7,ile-val
-98.2,121.8,ile-val
-66.7,-51.0,ile-val
-55.7,-51.4,ile-val
-68.6,-45.1,ile-val
-80.4,128.8,ile-val
-100.8,132.7,ile-val
-124.9,-11.7,ile-val
-73.5,-44.7,ile-val
-120.2,118.0,ile-val
-60.1,-40.5,ile-val
-69.6,-31.3,ile-val
-73.7,132.2,ile-val
-138.8,136.9,ile-val
-96.4,137.7,ile-val
-104.5,-36.6,ile-val
-89.5,113.2,ile-val
-117.3,138.7,ile-val
-92.1,125.2,ile-val
-105.5,126.1,ile-val
-48.9,-65.7,ile-val
-111.2,109.2,ile-val
-98.1,148.9,ile-val
-63.7,-49.0,ile-val
-71.1,-36.7,ile-val
-86.9,116.1,ile-val
-114.4,131.0,ile-val
-73.8,-37.1,ile-val
-129.4,135.1,ile-val
-102.8,140.4,ile-val
-119.0,139.7,ile-val
-97.2,160.2,ile-val
-111.1,-25.3,ile-val
-116.1,128.3,ile-val
-106.7,117.9,ile-val
-68.6,-44.8,ile-val
-88.5,110.0,ile-val
-66.1,-43.7,ile-val
-64.9,-39.4,ile-val
-58.8,-47.7,ile-val
-119.6,104.5,ile-val
-95.0,151.5,ile-val
-107.5,125.9,ile-val
-105.1,139.8,ile-val
-65.7,-43.2,ile-val
-121.8,101.7,ile-val
-48.1,-44.1,ile-val
-92.4,116.9,ile-val
-59.3,-36.8,ile-val
-109.7,123.7,ile-val
-129.0,117.1,ile-val
-56.1,-52.4,ile-val
-99.8,132.7,ile-val
-65.2,-51.6,ile-val
-61.8,-53.2,ile-val
-114.6,128.2,ile-val
-101.8,108.8,ile-val
-113.7,124.3,ile-val
-95.4,136.8,ile-val
-65.4,-32.4,ile-val
-64.1,-38.3,ile-val
-73.6,-41.9,ile-val
-98.0,117.1,ile-val
-120.0,133.1,ile-val
-124.4,135.7,ile-val
-137.1,123.3,ile-val
-120.4,125.7,ile-val
-67.2,-42.1,ile-val
-105.3,133.3,ile-val
-76.1,-50.8,ile-val
-64.9,-51.6,ile-val
-96.2,110.3,ile-val
-158.9,142.0,ile-val
-110.3,121.1,ile-val
-55.0,-42.3,ile-val
-120.2,-37.3,ile-val
-102.3,-33.3,ile-val
-56.8,-42.5,ile-val
-79.3,112.0,ile-val
-93.5,113.0,ile-val
-121.0,-43.7,ile-val
-112.2,116.5,ile-val
-99.7,136.6,ile-val
-134.1,133.4,ile-val
-115.1,134.5,ile-val
-91.6,122.1,ile-val
-89.9,131.8,ile-val
-106.3,149.5,ile-val
-127.4,130.5,ile-val
-119.3,112.3,ile-val
-145.7,135.3,ile-val
-128.0,126.5,ile-val
-123.0,127.1,ile-val
-121.7,146.0,ile-val
-58.6,-32.8,ile-val
-131.1,107.6,ile-val
-111.7,-58.0,ile-val
-135.0,118.7,ile-val
-57.4,-53.7,ile-val
-52.6,-41.3,ile-val
-125.3,116.9,ile-val
-70.8,-36.4,ile-val
-121.1,128.6,ile-val
-149.8,129.9,ile-val
-74.3,135.0,ile-val
-90.5,-73.6,ile-val
-85.4,-38.5,ile-val
-57.6,-43.4,ile-val
-107.6,133.6,ile-val
-68.5,-37.0,ile-val
-129.2,-20.0,ile-val
-67.2,-44.6,ile-val
-74.2,-31.7,ile-val
-152.4,128.4,ile-val
-77.0,-46.3,ile-val
-50.2,-49.7,ile-val
-103.6,147.6,ile-val
-79.7,-42.7,ile-val
-111.5,-12.0,ile-val
-58.5,-51.5,ile-val
-80.9,126.6,ile-val
-117.9,118.6,ile-val
-85.8,118.3,ile-val
-103.7,121.1,ile-val
-52.0,-46.8,ile-val
-112.5,113.4,ile-val
-65.8,-42.4,ile-val
-121.5,115.1,ile-val
-118.7,140.9,ile-val
-55.4,-48.6,ile-val
-77.6,-40.4,ile-val
-153.9,148.7,ile-val
-132.6,124.1,ile-val
-82.4,139.4,ile-val
-83.4,-18.1,ile-val
-76.8,113.3,ile-val
-57.3,-41.0,ile-val
-95.5,-13.8,ile-val
-72.1,-57.9,ile-val
-69.3,-36.4,ile-val
-107.2,110.6,ile-val
-63.2,-49.8,ile-val
-67.4,-38.5,ile-val
-123.5,132.7,ile-val
-98.5,116.1,ile-val
-62.5,-43.3,ile-val
-102.3,129.3,ile-val
-110.1,116.5,ile-val
-100.8,125.2,ile-val
-136.5,127.0,ile-val
-58.4,-44.2,ile-val
-59.4,-32.7,ile-val
-142.3,121.9,ile-val
-116.9,118.3,ile-val
-59.8,-51.6,ile-val
-102.5,138.7,ile-val
-93.7,108.1,ile-val
-68.6,-52.5,ile-val
-85.0,121.3,ile-val
-76.7,-41.1,ile-val
-59.6,-50.5,ile-val
-92.7,135.0,ile-val
-113.0,120.7,ile-val
-94.4,121.5,ile-val
-48.8,-45.8,ile-val
-124.3,140.0,ile-val
-109.4,139.4,ile-val
-58.3,-58.5,ile-val
-104.4,105.9,ile-val
-70.6,-38.7,ile-val
-76.2,-48.0,ile-val
-118.2,107.6,ile-val
-64.8,-37.7,ile-val
-95.4,97.9,ile-val
-126.6,154.8,ile-val
-69.4,-23.1,ile-val
-93.0,-7.8,ile-val
-135.4,148.8,ile-val
-103.7,121.2,ile-val
-70.6,-37.0,ile-val
-116.0,-46.3,ile-val
-72.7,-31.5,ile-val
-122.1,140.5,ile-val
-113.6,138.4,ile-val
-63.0,-47.0,ile-val
-55.4,-43.7,ile-val
-73.3,-45.5,ile-val
-75.7,146.8,ile-val
-126.9,130.6,ile-val
-141.6,108.6,ile-val
-68.5,-41.5,ile-val
-112.8,-20.2,ile-val
-73.5,-38.1,ile-val
-60.1,-49.2,ile-val
-64.7,-44.5,ile-val
-67.8,-49.7,ile-val
-120.6,126.6,ile-val
-124.5,126.6,ile-val
-118.5,125.3,ile-val
-115.3,143.0,ile-val
-65.1,-40.9,ile-val
-67.3,-45.9,ile-val
-146.7,133.5,ile-val
-69.3,-35.1,ile-val
-120.1,111.2,ile-val
-118.0,116.3,ile-val
-104.3,108.1,ile-val
-70.8,-51.8,ile-val
-84.6,-26.6,ile-val
-52.0,-58.1,ile-val
-117.8,119.5,ile-val
-113.6,127.9,ile-val
-102.1,-12.3,ile-val
-111.1,122.3,ile-val
-128.1,125.2,ile-val
-65.8,-37.6,ile-val
-74.8,-38.0,ile-val
-69.2,-33.6,ile-val
-58.0,-55.7,ile-val
-52.8,-43.5,ile-val
-59.7,-40.4,ile-val
-51.6,-62.1,ile-val
-115.4,122.5,ile-val
-45.0,-55.7,ile-val
-97.1,118.6,ile-val
-64.6,-45.7,ile-val
-124.0,117.4,ile-val
-49.7,-64.9,ile-val
-70.1,-39.6,ile-val
-153.1,116.0,ile-val
-55.0,-49.3,ile-val
-57.7,-52.2,ile-val
-131.5,140.7,ile-val
-66.0,-44.9,ile-val
-70.9,-26.8,ile-val
-64.8,-52.0,ile-val
-84.7,133.6,ile-val
-67.6,-49.6,ile-val
-50.8,-60.0,ile-val
-54.7,-47.2,ile-val
-98.3,122.8,ile-val
-110.2,-22.8,ile-val
-101.6,-36.3,ile-val
-67.0,-63.4,ile-val
-106.1,-60.2,ile-val
-108.0,127.6,ile-val
-88.8,142.6,ile-val
-149.6,111.8,ile-val
-123.4,121.4,ile-val
-65.2,131.0,ile-val
-101.5,-28.9,ile-val
-79.6,-43.6,ile-val
-128.3,138.0,ile-val
-60.5,-45.0,ile-val
-100.4,-37.7,ile-val
-87.0,-31.2,ile-val
-54.5,-54.2,ile-val
-132.3,132.8,ile-val
-47.4,-35.5,ile-val
-148.5,127.4,ile-val
-68.4,-46.3,ile-val
-69.6,-42.4,ile-val
-104.6,140.4,ile-val
-57.1,-43.3,ile-val
-55.1,-52.2,ile-val
-62.5,-42.3,ile-val
-69.7,-48.4,ile-val
-101.0,164.1,ile-val
-119.5,139.1,ile-val
-137.5,142.2,ile-val
-151.1,141.8,ile-val
-62.0,-29.3,ile-val
-62.8,-48.0,ile-val
-98.2,95.4,ile-val
-111.7,132.3,ile-val
-126.5,138.6,ile-val
-56.3,-40.9,ile-val
-88.2,103.4,ile-val
-71.3,-30.1,ile-val
-64.5,-39.2,ile-val
-140.1,139.6,ile-val
-128.5,133.3,ile-val
-64.0,-43.5,ile-val
-107.4,100.6,ile-val
-124.2,130.8,ile-val
-57.9,-43.4,ile-val
-135.8,144.2,ile-val
-121.7,117.1,ile-val
-64.9,-41.1,ile-val
-116.5,136.6,ile-val
-81.5,140.1,ile-val
-55.8,-49.2,ile-val
-61.0,-43.2,ile-val
-152.1,157.3,ile-val
-129.5,145.5,ile-val
-111.9,-42.0,ile-val
-72.0,-43.1,ile-val
-68.4,-44.2,ile-val
-147.4,138.6,ile-val
-126.2,131.4,ile-val
-72.4,-38.3,ile-val
-63.8,-48.2,ile-val
-71.7,-38.0,ile-val
-120.5,135.3,ile-val
-88.1,130.5,ile-val
-72.7,-26.7,ile-val
-55.1,-44.6,ile-val
-71.3,-44.8,ile-val
-144.1,149.2,ile-val
-105.3,133.8,ile-val
-59.8,-43.6,ile-val
-113.3,-44.6,ile-val
-94.9,115.6,ile-val
-84.4,138.8,ile-val
-57.9,-38.4,ile-val
-91.6,-60.4,ile-val
-140.7,126.3,ile-val
-57.4,-48.7,ile-val
-94.6,-46.2,ile-val
-116.7,115.7,ile-val
-69.2,-42.8,ile-val
-112.4,132.8,ile-val
-99.2,106.7,ile-val
-109.4,115.7,ile-val
-63.2,-51.7,ile-val
-67.2,-38.8,ile-val
-77.6,-29.8,ile-val
-104.7,130.2,ile-val
-71.2,-39.1,ile-val
-107.4,126.1,ile-val
-101.8,129.0,ile-val
-140.5,100.0,ile-val
-121.0,106.1,ile-val
-96.6,130.7,ile-val
-97.8,128.3,ile-val
-79.0,-46.6,ile-val
-89.4,-62.3,ile-val
-114.9,130.8,ile-val
-54.2,-51.8,ile-val
-128.6,127.3,ile-val
-139.1,106.6,ile-val
-47.6,-54.5,ile-val
-63.1,-51.7,ile-val
-63.0,-49.0,ile-val
-103.6,106.3,ile-val
-86.0,132.9,ile-val
-148.4,137.4,ile-val
-71.4,-40.1,ile-val
-72.0,-40.9,ile-val
-80.3,124.2,ile-val
-166.9,120.8,ile-val
-122.8,-24.5,ile-val
-98.8,131.2,ile-val
-122.8,-56.1,ile-val
-77.3,-31.9,ile-val
-152.1,119.7,ile-val
-62.1,-36.0,ile-val
-59.2,-49.6,ile-val
-65.0,-52.7,ile-val
-115.4,125.8,ile-val
-100.3,2.0,ile-val
-137.3,138.3,ile-val
-59.8,-48.9,ile-val
-97.7,127.4,ile-val
-139.5,120.4,ile-val
-89.1,128.1,ile-val
-132.3,123.1,ile-val
-112.0,139.0,ile-val
-61.3,-28.9,ile-val
-63.2,-35.2,ile-val
-112.3,131.3,ile-val
-107.1,121.6,ile-val
-64.0,-41.8,ile-val
-69.7,-50.8,ile-val
-76.2,121.2,ile-val
-58.6,-48.0,ile-val
-60.3,-41.8,ile-val
-61.3,-47.6,ile-val
-112.0,123.8,ile-val
-116.6,-23.9,ile-val
-86.3,112.5,ile-val
-88.9,112.6,ile-val
-135.6,131.3,ile-val
-116.3,128.0,ile-val
-92.5,124.4,ile-val
-71.6,-38.9,ile-val
-89.6,136.4,ile-val
-100.7,128.7,ile-val
-48.9,-47.9,ile-val
-114.5,114.4,ile-val
-96.1,134.4,ile-val
-123.2,144.5,ile-val
-116.1,137.0,ile-val
-83.6,129.9,ile-val
-118.2,109.9,ile-val
-50.9,-54.4,ile-val
-98.4,136.0,ile-val
-98.5,-20.7,ile-val
-100.5,-32.8,ile-val
-49.0,-55.8,ile-val
-123.2,-24.4,ile-val
-118.9,146.0,ile-val
-114.8,103.5,ile-val
-104.0,126.0,ile-val
-63.6,-43.3,ile-val
-69.9,-33.5,ile-val
-80.3,-0.9,ile-val
-111.4,121.3,ile-val
-103.9,-2.9,ile-val
-111.2,114.1,ile-val
-87.1,127.8,ile-val
-62.2,-45.2,ile-val
-86.7,139.1,ile-val
-55.1,-43.8,ile-val
-63.4,-43.2,ile-val
-78.4,-21.7,ile-val
-70.7,-52.0,ile-val
-127.6,137.5,ile-val
-106.2,106.9,ile-val
-65.1,-30.8,ile-val
-62.8,-43.7,ile-val
-103.8,135.7,ile-val
-73.1,-38.9,ile-val
-109.6,111.1,ile-val
-125.3,121.2,ile-val
-116.4,116.5,ile-val
-88.6,131.2,ile-val
-89.0,125.2,ile-val
-68.1,-31.8,ile-val
-82.3,116.5,ile-val
-144.7,118.3,ile-val
-117.9,165.6,ile-val
-121.8,124.6,ile-val
-60.2,-45.2,ile-val
-125.4,102.9,ile-val
-61.3,-45.5,ile-val
-73.7,-34.5,ile-val
-67.6,-35.9,ile-val
-73.2,-41.8,ile-val
-138.6,149.2,ile-val
-71.0,131.2,ile-val
-58.9,-48.6,ile-val
-55.5,-45.1,ile-val
-138.3,113.4,ile-val
-118.7,121.5,ile-val
-123.6,122.6,ile-val
-124.8,126.9,ile-val
-70.8,-42.0,ile-val
-64.0,-43.3,ile-val
-61.0,-43.4,ile-val
-65.4,-45.3,ile-val
-121.7,141.7,ile-val
-77.2,-41.3,ile-val
-119.0,145.6,ile-val
-105.1,133.4,ile-val
-133.2,124.8,ile-val
-80.7,106.6,ile-val
-53.7,-51.4,ile-val
-108.2,125.2,ile-val
-129.2,125.9,ile-val
-97.1,156.1,ile-val
-69.0,-43.5,ile-val
-56.6,-37.8,ile-val
-108.4,126.1,ile-val
-108.6,124.9,ile-val
-90.6,145.5,ile-val
-112.4,127.3,ile-val
-129.2,142.1,ile-val
-88.5,100.2,ile-val
-129.7,110.6,ile-val
-64.9,-35.6,ile-val
-94.2,138.1,ile-val
-120.9,123.6,ile-val
-90.1,138.9,ile-val
-54.3,-46.9,ile-val
-110.3,131.9,ile-val
-65.9,-45.7,ile-val
-66.7,-46.7,ile-val
-86.4,130.9,ile-val
171.1,119.7,ile-val
-115.6,134.8,ile-val
-96.3,118.7,ile-val
-118.6,131.8,ile-val
-63.2,-50.6,ile-val
-63.1,-31.8,ile-val
-68.2,-43.6,ile-val
-132.1,148.0,ile-val
-110.4,13.1,ile-val
-67.4,-40.4,ile-val
-159.4,152.8,pre-proline
-119.6,162.2,pre-proline
-120.9,177.3,pre-proline
-162.3,-177.8,pre-proline
-62.4,162.4,pre-proline
-55.4,168.6,pre-proline
-64.3,130.0,pre-proline
-49.5,-52.4,pre-proline
-63.9,-36.2,pre-proline
-148.0,131.7,pre-proline
-51.8,-46.0,pre-proline
-60.2,122.9,pre-proline
-135.8,65.9,pre-proline
-76.0,155.0,pre-proline
-110.6,114.3,pre-proline
-129.1,122.1,pre-proline
-113.6,89.2,pre-proline
-61.1,155.7,pre-proline
-59.6,118.1,pre-proline
-151.6,164.9,pre-proline
-99.5,146.6,pre-proline
-53.2,-60.2,pre-proline
-52.6,-51.6,pre-proline
-93.9,151.5,pre-proline
-61.2,129.2,pre-proline
-96.4,117.4,pre-proline
-113.7,102.5,pre-proline
-112.7,-178.6,pre-proline
-61.0,149.5,pre-proline
-101.9,162.6,pre-proline
-105.8,116.1,pre-proline
-61.5,146.6,pre-proline
-74.9,150.5,pre-proline
-128.4,148.4,pre-proline
-47.6,-43.4,pre-proline
-72.7,169.0,pre-proline
-56.6,-51.9,pre-proline
-124.6,140.7,pre-proline
-94.3,118.9,pre-proline
-62.0,142.5,pre-proline
-115.0,116.1,pre-proline
-67.9,-36.2,pre-proline
-113.1,116.6,pre-proline
-135.9,157.2,pre-proline
-37.2,131.4,pre-proline
-58.3,-54.2,pre-proline
-69.4,132.5,pre-proline
-152.7,67.9,pre-proline
-70.3,138.1,pre-proline
-102.8,144.3,pre-proline
-61.7,142.1,pre-proline
-121.5,134.7,pre-proline
-51.8,147.3,pre-proline
-59.3,150.9,pre-proline
-62.4,154.4,pre-proline
-136.0,158.5,pre-proline
-57.8,126.2,pre-proline
-129.9,84.8,pre-proline
-114.4,97.7,pre-proline
-71.3,-47.0,pre-proline
-26.1,-47.7,pre-proline
-57.8,-42.1,pre-proline
-111.6,149.3,pre-proline
-56.8,136.2,pre-proline
-74.1,-32.0,pre-proline
-135.5,61.4,pre-proline
-132.8,147.6,pre-proline
-124.4,109.1,pre-proline
-138.0,134.8,pre-proline
-112.0,135.4,pre-proline
-112.3,172.9,pre-proline
-44.6,-49.7,pre-proline
-54.6,128.0,pre-proline
-83.8,136.5,pre-proline
-95.7,145.8,pre-proline
-109.5,123.4,pre-proline
-87.4,128.8,pre-proline
-74.0,138.5,pre-proline
-72.7,158.4,pre-proline
-108.9,150.2,pre-proline
-112.0,128.1,pre-proline
-96.4,126.8,pre-proline
-66.5,117.7,pre-proline
-64.4,146.5,pre-proline
-49.6,161.7,pre-proline
-61.5,134.4,pre-proline
-132.0,68.9,pre-proline
-53.7,149.6,pre-proline
-134.8,149.2,pre-proline
-58.5,131.0,pre-proline
-99.1,132.7,pre-proline
-95.4,125.2,pre-proline
-63.1,136.9,pre-proline
-53.9,130.3,pre-proline
-65.0,-16.5,pre-proline
-83.7,136.9,pre-proline
-58.7,116.5,pre-proline
-75.2,165.5,pre-proline
-80.6,148.6,pre-proline
-94.2,127.9,pre-proline
-121.5,154.8,pre-proline
-93.8,120.7,pre-proline
-53.4,-28.2,pre-proline
-132.7,72.1,pre-proline
-72.6,154.0,pre-proline
-120.2,129.2,pre-proline
-116.4,133.9,pre-proline
-70.5,159.0,pre-proline
-59.0,171.3,pre-proline
-50.2,-60.5,pre-proline
-46.3,165.2,pre-proline
-120.8,160.3,pre-proline
-67.9,92.7,pre-proline
-59.8,121.9,pre-proline
-93.5,153.2,pre-proline
-77.7,121.4,pre-proline
-119.9,148.9,pre-proline
-75.8,146.3,pre-proline
-74.8,140.7,pre-proline
-76.0,167.9,pre-proline
-57.1,-42.6,pre-proline
-145.7,64.6,pre-proline
-69.1,165.8,pre-proline
-130.1,141.9,pre-proline
-92.8,141.1,pre-proline
-127.5,109.7,pre-proline
-122.1,127.0,pre-proline
-60.7,101.2,pre-proline
-66.5,160.5,pre-proline
-127.7,137.1,pre-proline
-85.7,121.7,pre-proline
-64.7,122.5,pre-proline
-108.7,125.4,pre-proline
-58.2,-41.1,pre-proline
-90.0,129.1,pre-proline
-131.2,62.4,pre-proline
-129.8,77.6,pre-proline
-142.3,155.3,pre-proline
-148.2,74.4,pre-proline
-56.3,143.2,pre-proline
-115.7,144.9,pre-proline
-140.2,140.2,pre-proline
-85.1,147.5,pre-proline
-45.0,-51.0,pre-proline
-84.7,160.2,pre-proline
-64.5,114.6,pre-proline
-122.5,65.9,pre-proline
-124.3,133.8,pre-proline
-50.6,-33.1,pre-proline
-72.3,-179.8,pre-proline
-59.5,-31.8,pre-proline
-59.1,153.1,pre-proline
-97.4,109.7,pre-proline
-56.2,-43.4,pre-proline
-69.7,136.1,pre-proline
-139.0,59.6,pre-proline
-49.5,-44.9,pre-proline
-105.6,139.7,pre-proline
-142.9,125.3,pre-proline
-142.0,149.6,pre-proline
-121.5,131.5,pre-proline
-126.4,147.7,pre-proline
-124.7,126.2,pre-proline
-60.1,-44.1,pre-proline
-49.6,-53.9,pre-proline
-105.2,123.4,pre-proline
-89.3,103.3,pre-proline
-52.9,158.3,pre-proline
-127.6,138.3,pre-proline
-94.6,130.9,pre-proline
-134.2,97.9,pre-proline
-146.0,158.4,pre-proline
-59.6,159.6,pre-proline
-120.9,127.4,pre-proline
-136.6,163.8,pre-proline
-43.6,146.9,pre-proline
-116.0,121.4,pre-proline
-54.3,-31.4,pre-proline
-139.2,98.2,pre-proline
-91.2,137.3,pre-proline
-98.7,156.1,pre-proline
-107.4,117.7,pre-proline
-147.2,152.6,pre-proline
-117.2,175.5,pre-proline
-63.4,-41.3,pre-proline
-35.1,112.1,pre-proline
-137.7,65.0,pre-proline
-104.1,137.0,pre-proline
-79.7,144.2,pre-proline
-104.6,124.2,pre-proline
-60.8,-45.1,pre-proline
-92.3,104.2,pre-proline
-116.6,161.9,pre-proline
-86.2,127.0,pre-proline
-93.4,119.6,pre-proline
-50.3,-47.7,pre-proline
-49.7,-43.3,pre-proline
-71.0,121.7,pre-proline
-74.7,168.7,pre-proline
-124.3,158.4,pre-proline
-72.4,140.4,pre-proline
-64.0,-31.4,pre-proline
-59.1,141.4,pre-proline
-123.6,109.6,pre-proline
-79.5,166.5,pre-proline
-77.5,152.3,pre-proline
-53.2,151.7,pre-proline
-91.0,135.9,pre-proline
-128.6,160.2,pre-proline
-125.3,138.8,pre-proline
-71.3,140.0,pre-proline
-121.3,58.3,pre-proline
-58.6,150.0,pre-proline
-106.4,137.1,pre-proline
-146.1,121.9,pre-proline
-60.1,-33.6,pre-proline
-146.9,133.5,pre-proline
-126.2,149.0,pre-proline
-63.1,146.7,pre-proline
-58.8,131.4,pre-proline
-57.2,145.2,pre-proline
-78.5,148.7,pre-proline
-113.0,113.2,pre-proline
-54.7,131.4,pre-proline
-54.7,136.0,pre-proline
-111.2,135.2,pre-proline
-130.0,168.7,pre-proline
-92.3,176.7,pre-proline
-121.1,76.2,pre-proline
-127.8,135.7,pre-proline
-67.0,123.5,pre-proline
-59.7,-35.5,pre-proline
-60.0,149.4,pre-proline
-62.0,133.5,pre-proline
-90.6,115.7,pre-proline
-66.1,160.3,pre-proline
-50.6,-58.3,pre-proline
-136.0,81.5,pre-proline
-156.2,76.3,pre-proline
-55.7,131.6,pre-proline
-133.8,139.2,pre-proline
-60.6,140.9,pre-proline
-116.6,143.6,pre-proline
-105.1,151.5,pre-proline
-64.0,129.7,pre-proline
-117.8,149.7,pre-proline
-59.3,122.3,pre-proline
-54.9,-47.9,pre-proline
-94.2,127.3,pre-proline
-131.8,54.6,pre-proline
-134.6,85.4,pre-proline
-73.6,141.9,pre-proline
-99.4,131.9,pre-proline
-80.9,171.2,pre-proline
-82.4,94.3,pre-proline
-98.7,145.7,pre-proline
-76.1,136.4,pre-proline
-54.7,-45.6,pre-proline
-125.7,84.2,pre-proline
-69.4,159.5,pre-proline
-116.5,121.9,pre-proline
-143.8,125.2,pre-proline
-57.3,145.4,pre-proline
-66.3,-30.6,pre-proline
-79.1,123.7,pre-proline
-119.1,170.1,pre-proline
-71.4,142.0,pre-proline
-68.1,-25.0,pre-proline
-58.2,144.4,pre-proline
-77.7,153.3,pre-proline
-109.5,153.6,pre-proline
-79.6,151.3,pre-proline
-54.4,132.8,pre-proline
-105.8,110.6,pre-proline
-74.8,148.7,pre-proline
-103.1,146.2,pre-proline
-131.9,158.7,pre-proline
-125.5,151.5,pre-proline
-98.7,125.8,pre-proline
-71.3,151.3,pre-proline
-103.0,137.3,pre-proline
-60.1,135.9,pre-proline
-58.7,-30.9,pre-proline
-56.9,141.8,pre-proline
-128.3,165.2,pre-proline
-90.3,139.6,pre-proline
-73.8,108.7,pre-proline
-68.8,143.9,pre-proline
-119.7,139.5,pre-proline
-99.8,104.9,pre-proline
-49.6,-41.1,pre-proline
-66.7,169.3,pre-proline
-32.1,-47.3,pre-proline
-64.4,138.9,pre-proline
-106.3,127.3,pre-proline
-127.5,163.3,pre-proline
-151.2,153.1,pre-proline
-88.8,98.3,pre-proline
-128.1,158.2,pre-proline
-72.3,105.6,pre-proline
-66.3,-27.6,pre-proline
-56.2,144.2,pre-proline
-68.5,-29.7,pre-proline
-68.4,172.1,pre-proline
-143.2,-175.4,pre-proline
-54.1,167.6,pre-proline
-77.8,139.5,pre-proline
-124.6,115.7,pre-proline
-94.6,165.7,pre-proline
-114.1,123.3,pre-proline
-169.3,130.2,pre-proline
-87.3,130.2,pre-proline
-100.1,135.5,pre-proline
-140.7,123.3,pre-proline
-66.5,139.3,pre-proline
-57.5,-36.6,pre-proline
-115.5,159.9,pre-proline
-87.5,127.9,pre-proline
-132.3,130.6,pre-proline
-46.7,141.1,pre-proline
-122.5,140.1,pre-proline
-56.6,-40.8,pre-proline
-43.7,130.6,pre-proline
-77.5,134.7,pre-proline
-130.6,131.0,pre-proline
-126.9,156.2,pre-proline
-62.6,-40.1,pre-proline
-128.4,152.7,pre-proline
-136.6,128.2,pre-proline
-85.6,123.8,pre-proline
-119.2,141.4,pre-proline
-117.2,148.3,pre-proline
-114.3,165.5,pre-proline
-78.3,141.0,pre-proline
-141.5,133.3,pre-proline
-108.7,145.3,pre-proline
-119.0,69.2,pre-proline
-60.7,-31.3,pre-proline
-120.3,122.0,pre-proline
-55.8,140.2,pre-proline
-82.8,123.9,pre-proline
-144.8,94.3,pre-proline
-95.7,146.0,pre-proline
-65.5,-50.7,pre-proline
-131.1,144.9,pre-proline
-131.6,158.8,pre-proline
-121.9,178.8,pre-proline
-129.6,156.1,pre-proline
-118.3,114.8,pre-proline
-68.1,128.5,pre-proline
-98.9,102.5,pre-proline
-123.9,138.1,pre-proline
-128.0,112.5,pre-proline
-67.3,158.2,pre-proline
-65.9,126.8,pre-proline
-61.1,144.1,pre-proline
-73.4,143.9,pre-proline
-79.5,153.7,pre-proline
-127.8,66.8,pre-proline
-141.6,142.4,pre-proline
-62.9,144.3,pre-proline
-126.8,63.3,pre-proline
-59.2,-42.4,pre-proline
-60.0,142.8,pre-proline
-160.9,170.7,pre-proline
-62.4,151.1,pre-proline
-54.6,-46.6,pre-proline
-138.2,126.7,pre-proline
-52.1,-43.8,pre-proline
-56.5,118.0,pre-proline
-122.6,157.8,pre-proline
-46.6,130.5,pre-proline
-127.7,112.9,pre-proline
-77.9,132.2,pre-proline
-53.4,-47.6,pre-proline
-134.5,129.9,pre-proline
-123.7,179.0,pre-proline
-142.8,167.8,pre-proline
-129.4,161.4,pre-proline
-140.2,123.8,pre-proline
-120.9,134.0,pre-proline
-153.4,142.5,pre-proline
-72.3,137.6,pre-proline
-132.2,139.4,pre-proline
-131.3,134.1,pre-proline
-116.9,125.8,pre-proline
-64.5,132.8,pre-proline
-96.9,141.6,pre-proline
-134.1,88.8,pre-proline
-104.2,147.2,pre-proline
-69.5,139.3,pre-proline
-109.0,118.7,pre-proline
-130.1,98.5,pre-proline
-136.6,140.3,pre-proline
-116.4,110.4,pre-proline
-67.6,117.8,pre-proline
-78.4,155.4,pre-proline
-75.0,160.0,pre-proline
-59.6,164.7,pre-proline
-103.1,147.7,pre-proline
-61.4,118.2,pre-proline
-111.9,136.2,pre-proline
-43.7,142.5,pre-proline
-82.0,111.6,pre-proline
-118.3,137.7,pre-proline
-124.3,124.0,pre-proline
-70.1,136.8,pre-proline
-54.7,148.3,pre-proline
-169.7,151.5,pre-proline
-57.8,154.5,pre-proline
-145.6,140.0,pre-proline
-125.6,119.2,pre-proline
-122.0,127.0,pre-proline
-67.4,132.9,pre-proline
-129.1,153.1,pre-proline
-92.5,147.1,pre-proline
-62.4,-48.0,pre-proline
-67.0,163.4,pre-proline
-139.4,81.9,pre-proline
-93.0,155.8,pre-proline
-109.2,144.0,pre-proline
-119.1,146.9,pre-proline
-72.4,155.0,pre-proline
-60.2,143.3,pre-proline
-61.5,147.2,pre-proline
-123.4,167.3,pre-proline
-132.0,93.0,pre-proline
-160.5,157.8,pre-proline
-103.4,134.7,pre-proline
-51.0,-36.2,pre-proline
-81.0,150.9,pre-proline
-61.0,-45.0,pre-proline
-104.6,136.4,pre-proline
-93.0,145.5,pre-proline
-63.9,152.0,pre-proline
-104.4,149.6,pre-proline
-68.7,127.0,pre-proline
-70.2,155.4,pre-proline
-94.2,118.0,pre-proline
-73.2,148.0,pre-proline
-102.6,110.1,pre-proline
-116.7,143.0,pre-proline
-104.0,124.2,pre-proline
-102.1,144.0,pre-proline
-126.3,81.6,pre-proline
-58.5,155.9,pre-proline
-162.3,157.7,pre-proline
-144.0,92.7,pre-proline
-118.2,123.8,pre-proline
-62.4,130.3,pre-proline
-104.8,113.7,pre-proline
-167.9,131.4,pre-proline
-67.0,154.1,pre-proline
-75.1,144.5,pre-proline
-51.6,109.7,pre-proline
-111.7,115.5,pre-proline
-89.8,135.5,pre-proline
-124.6,151.2,pre-proline
-56.8,138.6,pre-proline
-68.1,173.4,pre-proline
-64.5,142.8,pre-proline
-113.5,139.6,pre-proline
-100.8,138.0,pre-proline
-73.2,150.5,pre-proline
-90.2,146.6,pre-proline
-114.1,129.7,pre-proline
-128.8,156.4,pre-proline
-60.8,-48.5,pre-proline
-146.0,67.7,pre-proline
-56.0,144.5,pre-proline
-48.2,123.5,pre-proline
-139.2,78.2,pre-proline
-136.3,92.1,pre-proline
-129.6,130.5,pre-proline
-133.9,-171.2,pre-proline
-65.0,-23.7,pre-proline
-65.2,-40.2,pre-proline
-78.9,163.0,pre-proline
-138.2,83.7,pre-proline
-155.3,175.0,pre-proline
-138.9,96.8,pre-proline
-61.2,133.2,pre-proline
-100.8,119.4,pre-proline
-129.6,120.9,pre-proline
-60.7,-43.5,pre-proline
-141.0,127.7,pre-proline
-65.9,122.7,pre-proline
-106.1,133.7,pre-proline
-92.5,153.3,pre-proline
-81.0,144.9,pre-proline
-74.2,118.0,pre-proline
-134.5,135.4,pre-proline
-60.8,139.5,pre-proline
-92.7,107.9,pre-proline
-59.2,176.4,pre-proline
-124.8,143.5,pre-proline
-131.8,69.2,pre-proline
-158.3,124.7,pre-proline
-96.5,146.5,pre-proline
-143.0,146.9,pre-proline
-109.2,141.3,pre-proline
-83.0,101.2,pre-proline
-35.7,139.5,pre-proline
-56.0,134.3,pre-proline
-85.9,156.1,pre-proline
-69.7,128.7,pre-proline
-71.7,137.5,pre-proline
-101.7,98.2,pre-proline
-112.1,133.0,pre-proline
-61.6,122.5,pre-proline
-126.4,132.4,pre-proline
-140.7,145.1,pre-proline
-131.0,68.5,pre-proline
-97.5,124.2,pre-proline
-129.5,142.6,pre-proline
-124.3,150.0,pre-proline
-134.4,162.0,pre-proline
-79.1,138.5,pre-proline
-102.1,94.6,pre-proline
-65.0,131.2,pre-proline
-75.0,145.2,pre-proline
-129.3,131.0,pre-proline
-78.1,-170.6,pre-proline
-77.9,147.3,pre-proline
-62.0,136.9,pre-proline
-62.0,150.4,pre-proline
-104.5,118.4,pre-proline
-52.9,137.1,pre-proline
-129.5,120.0,pre-proline
-92.5,125.9,pre-proline
-114.2,128.7,pre-proline
-108.1,126.4,pre-proline
-80.7,133.4,pre-proline
-47.2,-48.8,pre-proline
-97.3,144.3,pre-proline
-121.6,125.6,pre-proline
-59.7,146.0,pre-proline
-61.8,147.9,pre-proline
-77.3,134.5,pre-proline
-109.7,161.0,pre-proline
-144.2,74.5,pre-proline
-58.7,-26.7,pre-proline
-127.1,66.3,pre-proline
-50.0,-53.5,pre-proline
-85.8,92.6,pre-proline
-131.4,154.4,pre-proline
-70.4,150.7,pre-proline
-115.1,151.0,pre-proline
-138.9,177.4,pre-proline
-49.6,-64.1,pre-proline
-108.7,92.9,pre-proline
-81.8,143.0,pre-proline
-127.9,154.9,pre-proline
-48.3,131.6,pre-proline
-116.3,103.7,pre-proline
-147.2,137.7,pre-proline
-127.6,141.7,pre-proline
-130.4,153.6,pre-proline
-61.5,142.2,pre-proline
-133.2,140.2,pre-proline
-144.0,152.1,pre-proline
-137.0,171.9,pre-proline
-63.6,171.7,pre-proline
-52.6,-51.2,pre-proline
-120.2,110.7,pre-proline
-121.7,120.6,pre-proline
-55.1,-38.8,pre-proline
-111.7,125.8,pre-proline
-120.8,119.0,pre-proline
-138.2,170.7,pre-proline
-134.4,152.8,pre-proline
-135.9,142.9,pre-proline
-167.7,-177.2,pre-proline
-75.4,151.6,pre-proline
-74.8,-36.1,pre-proline
-140.4,130.8,pre-proline
-76.8,131.2,pre-proline
-145.8,78.5,pre-proline
-142.5,157.5,pre-proline
-146.5,108.5,pre-proline
-86.3,148.8,pre-proline
-107.9,153.2,pre-proline
-135.8,116.0,pre-proline
-122.8,147.3,pre-proline
-77.2,135.6,pre-proline
-120.1,142.2,pre-proline
-52.9,-41.9,pre-proline
-117.8,130.6,pre-proline
-91.6,95.1,pre-proline
-65.2,139.8,pre-proline
-127.4,86.7,pre-proline
-111.6,156.1,pre-proline
-118.8,115.7,pre-proline
-72.5,161.7,pre-proline
-113.0,167.9,pre-proline
-135.1,75.2,pre-proline
-134.9,92.5,pre-proline
-125.9,150.8,pre-proline
-73.0,155.8,pre-proline
-140.6,179.4,pre-proline
-60.5,168.4,pre-proline
-67.2,146.1,pre-proline
-77.2,144.4,pre-proline
-123.8,152.8,pre-proline
-96.0,120.4,pre-proline
-91.3,129.8,pre-proline
-64.8,-23.3,pre-proline
-75.3,133.9,pre-proline
-78.0,108.9,pre-proline
-52.0,-28.4,pre-proline
-58.1,140.0,pre-proline
-139.6,-157.8,pre-proline
-114.3,131.8,pre-proline
-80.8,115.8,pre-proline
-129.2,105.6,pre-proline
-74.0,134.6,pre-proline
-170.3,137.3,pre-proline
-61.2,129.3,pre-proline
-73.8,141.4,pre-proline
-61.8,-43.5,pre-proline
-76.6,143.9,pre-proline
-66.6,139.8,pre-proline
-139.4,106.4,pre-proline
-79.2,134.9,pre-proline
-49.5,148.8,pre-proline
-121.5,141.0,pre-proline
-74.0,116.7,pre-proline
-141.0,84.7,pre-proline
-54.9,-36.6,pre-proline
-59.2,150.5,pre-proline
-121.9,78.3,pre-proline
-70.5,159.5,pre-proline
-41.5,-53.6,pre-proline
-109.8,127.4,pre-proline
-61.9,138.9,pre-proline
-119.8,125.5,pre-proline
-75.4,139.5,pre-proline
-60.8,133.4,pre-proline
-43.2,-48.6,pre-proline
-51.2,140.0,pre-proline
-103.3,148.3,pre-proline
-94.9,124.4,pre-proline
-60.3,123.7,pre-proline
-96.5,153.6,pre-proline
-131.8,140.9,pre-proline
-75.1,169.6,pre-proline
171.1,132.2,pre-proline
-127.2,156.8,pre-proline
-79.7,161.0,pre-proline
-145.6,146.6,pre-proline
-64.3,149.8,pre-proline
-65.0,157.2,pre-proline
-69.7,147.7,pre-proline
-142.5,86.3,pre-proline
-73.8,130.6,pre-proline
-84.8,147.9,pre-proline
-58.9,-45.0,pre-proline
-131.6,84.9,pre-proline
-103.8,115.6,pre-proline
-135.1,76.5,pre-proline
-115.3,125.6,pre-proline
-148.7,160.8,pre-proline
-100.8,153.3,pre-proline
-111.5,132.7,pre-proline
-70.4,136.2,pre-proline
-51.9,164.2,pre-proline
-126.1,141.1,pre-proline
-142.0,77.6,pre-proline
-65.1,-29.3,pre-proline
-103.5,128.1,pre-proline
-45.2,131.0,pre-proline
-59.2,-37.4,pre-proline
-76.3,142.9,pre-proline
-67.9,165.4,pre-proline
-71.6,139.8,pre-proline
-134.9,175.6,pre-proline
-81.5,132.7,pre-proline
-64.0,134.4,pre-proline
-74.8,155.5,pre-proline
-68.5,134.7,pre-proline
-113.7,123.6,pre-proline
-50.7,-52.2,pre-proline
-130.3,131.0,pre-proline
-90.5,177.1,pre-proline
-154.9,152.4,pre-proline
-75.6,134.7,pre-proline
-129.4,80.9,pre-proline
-83.7,154.2,pre-proline
-52.1,157.9,pre-proline
-114.9,164.2,pre-proline
-50.6,-32.8,pre-proline
-50.1,145.6,pre-proline
-70.1,114.0,pre-proline
-111.7,130.1,pre-proline
-120.4,119.7,pre-proline
-57.6,-47.2,pre-proline
-172.4,143.0,pre-proline
-114.3,106.0,pre-proline
-130.2,163.9,pre-proline
-118.8,147.0,pre-proline
-102.3,152.9,pre-proline
-58.2,166.7,pre-proline
-123.7,119.4,pre-proline
-70.7,139.9,pre-proline
-81.3,134.1,pre-proline
-104.3,97.5,pre-proline
-73.5,161.2,pre-proline
-69.5,138.3,pre-proline
-128.7,166.5,pre-proline
-77.3,97.9,pre-proline
-76.1,132.5,pre-proline
-65.7,137.7,pre-proline
-79.4,145.8,pre-proline
-64.4,143.7,pre-proline
-106.5,148.2,pre-proline
-130.5,82.2,pre-proline
-91.5,131.4,pre-proline
-111.9,132.6,pre-proline
-170.3,154.4,pre-proline
-49.6,-38.8,pre-proline
-46.1,172.7,pre-proline
-62.5,152.6,pre-proline
-138.0,83.1,pre-proline
-57.4,155.6,pre-proline
-71.1,161.0,pre-proline
-79.4,107.3,pre-proline
-122.9,159.2,pre-proline
-71.4,157.2,pre-proline
-72.0,173.8,pre-proline
-93.0,128.0,pre-proline
-74.8,137.3,pre-proline
-128.7,103.8,pre-proline
-69.6,123.2,pre-proline
-50.4,-43.2,pre-proline
-127.8,143.0,pre-proline
-87.1,156.5,pre-proline
-69.7,151.5,pre-proline
-151.9,86.6,pre-proline
-67.3,111.6,pre-proline
-72.2,160.7,pre-proline
-62.5,135.3,pre-proline
-97.7,109.8,pre-proline
-68.8,161.2,pre-proline
-71.4,138.2,pre-proline
-52.3,129.5,pre-proline
-130.7,120.2,pre-proline
-67.3,-28.9,pre-proline
-84.8,125.7,pre-proline
-117.6,154.0,pre-proline
-125.2,166.1,pre-proline
-88.7,85.8,pre-proline
-99.0,118.6,pre-proline
-80.4,149.7,pre-proline
-53.4,134.9,pre-proline
-76.1,138.1,pre-proline
-127.7,89.6,pre-proline
-122.0,149.0,pre-proline
-49.3,-41.0,pre-proline
-166.1,131.4,pre-proline
-103.8,141.8,pre-proline
-79.3,139.8,pre-proline
-71.1,145.0,pre-proline
-118.2,72.7,pre-proline
-62.3,148.6,pre-proline
-100.6,132.4,pre-proline
-133.6,140.7,pre-proline
-128.3,169.3,pre-proline
-61.7,166.0,pre-proline
-139.9,150.4,pre-proline
-84.5,152.7,pre-proline
-143.7,134.3,pre-proline
-51.6,134.0,pre-proline
-119.9,156.2,pre-proline
-74.0,121.3,pre-proline
-103.2,136.9,pre-proline
-99.3,122.0,pre-proline
-159.5,158.9,pre-proline
-62.0,150.9,pre-proline
-88.0,120.7,pre-proline
-123.3,115.4,pre-proline
-122.9,116.4,pre-proline
-48.2,-51.3,pre-proline
-112.3,133.5,pre-proline
-81.0,120.0,pre-proline
-102.2,93.9,pre-proline
-116.3,145.7,pre-proline
-69.8,131.5,pre-proline
-102.0,112.4,pre-proline
-118.0,119.9,pre-proline
-94.8,124.7,pre-proline
-93.0,95.7,pre-proline
-80.6,126.5,pre-proline
-59.7,159.8,pre-proline
-104.0,171.1,pre-proline
-73.2,117.5,pre-proline
-143.2,153.9,pre-proline
-54.1,141.6,pre-proline
-154.7,84.0,pre-proline
-91.2,141.3,pre-proline
-78.9,-176.1,pre-proline
-120.7,153.8,pre-proline
-112.0,116.1,pre-proline
-74.9,140.5,pre-proline
-80.7,-40.8,pre-proline
-136.3,117.4,pre-proline
-127.4,118.0,pre-proline
-124.4,107.2,pre-proline
-76.8,157.0,pre-proline
-129.5,172.0,pre-proline
-131.5,141.7,pre-proline
-76.2,163.8,pre-proline
-59.5,-42.6,pre-proline
-82.1,169.7,pre-proline
-62.5,-34.3,pre-proline
-72.0,119.6,pre-proline
-133.1,80.2,pre-proline
-60.2,133.7,pre-proline
-66.6,136.0,pre-proline
-75.6,143.3,pre-proline
-53.6,127.2,pre-proline
-79.3,123.7,pre-proline
-99.4,147.8,pre-proline
-89.7,136.9,pre-proline
-110.3,139.1,pre-proline
-128.6,151.0,pre-proline
-124.6,172.0,pre-proline
-114.8,154.8,pre-proline
-125.4,159.5,pre-proline
-139.2,179.2,pre-proline
-130.4,87.3,pre-proline
-72.3,135.7,pre-proline
-73.7,138.8,pre-proline
-58.2,-40.5,pre-proline
-71.3,141.1,pre-proline
-49.7,-37.5,pre-proline
-119.6,129.6,pre-proline
-80.0,158.9,pre-proline
-133.4,121.1,pre-proline
-108.0,133.2,pre-proline
-123.8,130.6,pre-proline
-53.0,141.6,pre-proline
-155.5,177.8,pre-proline
-92.6,139.7,pre-proline
-112.9,109.8,pre-proline
-131.2,128.5,pre-proline
-106.3,140.7,pre-proline
-121.2,166.9,pre-proline
-127.8,76.9,pre-proline
-129.1,134.6,pre-proline
-127.3,74.9,pre-proline
-92.0,168.0,pre-proline
-59.2,123.9,pre-proline
-118.3,152.9,pre-proline
-124.9,146.5,pre-proline
-123.1,147.4,pre-proline
-53.7,-41.1,pre-proline
-122.7,134.8,pre-proline
-111.4,99.8,pre-proline
-145.5,155.5,pre-proline
-124.8,146.0,pre-proline
-115.6,121.7,pre-proline
-81.7,151.0,pre-proline
-75.1,154.8,pre-proline
-104.9,89.8,pre-proline
-81.9,165.0,pre-proline
-52.5,118.8,pre-proline
-57.2,143.6,pre-proline
-78.9,155.0,pre-proline
-133.4,107.8,pre-proline
-62.8,128.9,pre-proline
-89.2,134.2,pre-proline
-100.6,131.5,pre-proline
-119.4,162.4,pre-proline
-119.3,115.1,pre-proline
-63.4,-42.3,pre-proline
-121.1,159.3,pre-proline
-134.1,158.2,pre-proline
-68.8,173.5,pre-proline
-52.7,139.3,pre-proline
-55.0,-43.2,pre-proline
-100.8,127.1,pre-proline
-97.8,142.4,pre-proline
-147.6,129.9,pre-proline
-145.1,124.8,pre-proline
-130.6,144.4,pre-proline
-61.5,113.6,pre-proline
-47.9,146.8,pre-proline
-123.6,137.8,pre-proline
-59.2,158.0,pre-proline
-148.9,68.0,pre-proline
-81.0,122.1,pre-proline
-64.1,133.0,pre-proline
-98.8,96.6,pre-proline
-103.0,118.0,pre-proline
-115.1,133.8,pre-proline
-81.7,143.4,pre-proline
-85.6,153.3,pre-proline
-43.9,143.1,pre-proline
-146.0,154.7,pre-proline
-83.6,123.6,pre-proline
-117.6,177.9,pre-proline
-78.9,147.9,pre-proline
-126.1,164.7,pre-proline
-95.6,127.1,pre-proline
-117.8,142.8,pre-proline
-60.9,156.4,pre-proline
-60.2,-35.9,pre-proline
-64.3,137.1,pre-proline
-55.0,122.2,pre-proline
-76.4,161.7,pre-proline
-66.4,150.3,pre-proline
-61.5,147.0,pre-proline
-114.4,147.2,pre-proline
-42.3,-46.4,pre-proline
-73.2,146.0,pre-proline
-95.7,123.8,pre-proline
-114.0,134.5,pre-proline
-63.0,-32.6,pre-proline
-79.4,139.7,pre-proline
-67.8,130.8,pre-proline
-61.7,-48.3,pre-proline
-101.4,133.8,pre-proline
-121.6,153.2,pre-proline
-134.4,165.0,pre-proline
-58.7,-51.0,pre-proline
-49.4,138.9,pre-proline
-129.7,159.3,pre-proline
-55.4,141.6,pre-proline
-61.6,-41.7,pre-proline
-59.0,153.2,pre-proline
-105.4,158.7,pre-proline
-102.7,139.7,pre-proline
-88.8,104.7,pre-proline
-54.7,106.4,pre-proline
-134.4,145.9,pre-proline
-138.0,76.4,pre-proline
-89.4,112.2,pre-proline
-45.7,-42.0,pre-proline
-73.6,131.8,pre-proline
-95.0,114.7,pre-proline
-75.8,150.3,pre-proline
-77.6,153.8,pre-proline
-93.6,166.9,pre-proline
-134.6,139.3,pre-proline
-63.0,157.4,pre-proline
-46.7,-36.0,pre-proline
-101.3,136.1,pre-proline
-57.5,145.8,pre-proline
-49.9,128.3,pre-proline
-115.5,132.9,pre-proline
-90.3,123.7,pre-proline
-63.6,153.5,pre-proline
-82.2,133.8,pre-proline
-69.4,150.0,pre-proline
-153.8,179.8,pre-proline
-130.9,113.4,pre-proline
-131.1,173.7,pre-proline
-67.0,156.1,pre-proline
-52.2,-31.5,pre-proline
-74.3,158.5,pre-proline
-126.9,87.7,pre-proline
-102.5,156.1,pre-proline
-65.2,-47.0,pre-proline
-123.6,149.4,pre-proline
-49.7,115.1,pre-proline
-73.5,136.3,pre-proline
-146.9,143.9,pre-proline
-137.0,130.4,pre-proline
-94.7,136.6,pre-proline
-46.3,-50.6,pre-proline
-62.8,126.0,pre-proline
-124.8,126.2,pre-proline
-66.1,-26.5,pre-proline
-112.8,168.8,pre-proline
-84.3,121.1,pre-proline
-63.7,118.3,pre-proline
-116.2,140.9,pre-proline
-107.5,153.8,pre-proline
-115.3,137.1,pre-proline
-60.1,122.9,pre-proline
-130.7,80.9,pre-proline
-141.5,151.1,pre-proline
-160.9,125.5,pre-proline
-60.8,124.8,pre-proline
-78.9,167.8,pre-proline
-73.7,147.2,pre-proline
-121.4,134.2,pre-proline
-132.5,150.2,pre-proline
-73.7,155.1,pre-proline
-99.0,104.1,pre-proline
-132.7,150.4,pre-proline
-129.5,91.5,pre-proline
-128.2,161.6,pre-proline
-86.1,112.5,pre-proline
-127.5,163.0,pre-proline
-49.0,171.3,pre-proline
-46.8,113.2,pre-proline
-69.2,119.5,pre-proline
-115.7,128.0,pre-proline
-105.3,171.5,pre-proline
-133.3,72.7,pre-proline
-66.4,146.0,pre-proline
-76.3,148.1,pre-proline
-60.2,-38.5,pre-proline
-66.4,172.4,pre-proline
-65.5,123.8,pre-proline
-74.2,165.2,pre-proline
-95.4,113.1,pre-proline
-58.7,143.0,pre-proline
-60.4,118.4,pre-proline
-124.6,140.9,pre-proline
-156.0,156.8,pre-proline
-84.1,155.5,pre-proline
-109.7,109.9,pre-proline
-120.5,137.5,pre-proline
-122.6,76.6,pre-proline
-71.7,158.5,pre-proline
-79.1,134.8,pre-proline
-130.2,151.1,pre-proline
-140.3,90.3,pre-proline
-44.5,-42.4,pre-proline
-84.4,147.3,pre-proline
-43.8,-56.2,pre-proline
-120.0,119.8,pre-proline
-59.3,133.2,pre-proline
-133.6,111.8,pre-proline
-141.3,79.2,pre-proline
-46.5,161.3,pre-proline
-59.5,-36.0,pre-proline
-60.7,117.9,pre-proline
-60.6,152.5,pre-proline
-125.3,158.1,pre-proline
-134.2,154.0,pre-proline
-143.7,70.9,pre-proline
-156.3,152.4,pre-proline
-55.2,140.1,pre-proline
-170.0,126.3,pre-proline
-154.2,84.3,pre-proline
-113.0,114.5,pre-proline
-120.7,117.0,pre-proline
-136.9,64.5,pre-proline
-119.5,160.7,pre-proline
-125.7,169.8,pre-proline
-75.0,146.2,pre-proline
-117.3,142.5,pre-proline
-42.5,138.6,pre-proline
-91.4,176.9,pre-proline
-91.1,152.8,pre-proline
-85.4,161.6,pre-proline
-92.9,126.1,pre-proline
-66.4,165.5,pre-proline
-70.3,151.9,pre-proline
-134.0,83.8,pre-proline
-149.4,75.2,pre-proline
-53.4,-47.5,pre-proline
-79.1,132.1,pre-proline
-100.9,133.2,pre-proline
-63.6,140.3,pre-proline
-144.4,146.8,pre-proline
-61.5,129.5,pre-proline
-153.7,160.4,pre-proline
-138.1,79.9,pre-proline
-80.9,119.2,pre-proline
-68.0,167.1,pre-proline
-109.1,158.7,pre-proline
-141.9,130.0,pre-proline
-79.8,149.9,pre-proline
-131.4,165.6,pre-proline
-128.4,140.9,pre-proline
-136.5,157.0,pre-proline
-65.6,-33.2,pre-proline
-50.5,-45.3,pre-proline
-123.8,154.3,pre-proline
-70.8,177.4,pre-proline
-108.4,104.3,pre-proline
-114.6,122.9,pre-proline
-104.1,148.4,pre-proline
-120.9,106.6,pre-proline
-65.2,166.2,pre-proline
-130.5,156.9,pre-proline
-113.5,109.0,pre-proline
-149.6,136.2,pre-proline
-50.2,170.6,pre-proline
-120.6,158.1,pre-proline
-59.0,138.5,pre-proline
-57.8,-30.4,pre-proline
-54.5,149.8,pre-proline
-111.3,164.8,pre-proline
-47.2,162.8,pre-proline
-52.6,157.9,pre-proline
-112.6,138.7,pre-proline
-61.7,156.0,pre-proline
-68.8,125.2,pre-proline
-68.9,143.8,pre-proline
-46.6,127.9,pre-proline
-66.7,142.5,pre-proline
-112.3,152.2,pre-proline
-132.2,93.7,pre-proline
-57.7,126.1,pre-proline
-84.6,119.0,pre-proline
-127.9,126.7,pre-proline
-109.5,116.1,pre-proline
-127.8,72.3,pre-proline
-120.2,121.6,pre-proline
-113.2,116.5,pre-proline
-69.5,133.8,pre-proline
-132.0,114.4,pre-proline
-73.7,136.0,pre-proline
-144.7,155.3,pre-proline
-60.8,150.5,pre-proline
-48.6,-49.8,pre-proline
-137.3,166.4,pre-proline
-71.0,145.7,pre-proline
-65.8,136.5,pre-proline
-77.4,154.6,pre-proline
-148.3,163.7,pre-proline
-65.1,137.7,pre-proline
-82.7,174.4,pre-proline
-114.5,110.5,pre-proline
-112.5,128.4,pre-proline
-124.4,80.1,pre-proline
-81.4,156.5,pre-proline
-151.8,130.8,pre-proline
-135.5,135.3,pre-proline
-65.6,163.1,pre-proline
-133.7,73.2,pre-proline
-118.4,141.9,pre-proline
-116.7,117.7,pre-proline
-71.8,131.8,pre-proline
-51.5,150.6,pre-proline
-74.8,132.8,pre-proline
-110.2,153.6,pre-proline
-100.9,118.6,pre-proline
-48.7,130.1,pre-proline
-32.4,128.1,pre-proline
-67.7,134.8,pre-proline
-57.0,141.4,pre-proline
-121.2,139.8,pre-proline
-127.4,137.1,pre-proline
-45.0,127.4,pre-proline
-68.0,120.7,pre-proline
-145.0,160.3,pre-proline
-140.5,155.0,pre-proline
-65.6,140.6,pre-proline
-63.6,-43.7,pre-proline
-125.2,163.6,pre-proline
-137.3,153.3,pre-proline
-92.6,86.4,pre-proline
-92.2,124.9,pre-proline
-63.3,163.5,pre-proline
-106.5,131.9,pre-proline
-136.3,143.0,pre-proline
-152.1,96.1,pre-proline
-125.6,94.7,pre-proline
-124.3,167.2,pre-proline
-132.6,164.8,pre-proline
-60.0,-39.4,pre-proline
-97.4,150.6,pre-proline
-135.9,88.6,pre-proline
-124.5,143.0,pre-proline
-123.3,163.3,pre-proline
-104.6,144.3,pre-proline
-128.6,103.8,pre-proline
-121.0,178.9,pre-proline
-43.8,125.9,pre-proline
-76.7,107.2,pre-proline
-72.5,-29.7,pre-proline
-77.2,161.7,pre-proline
-133.9,126.1,pre-proline
-123.8,156.0,pre-proline
-130.0,126.6,pre-proline
-105.3,113.8,pre-proline
-63.1,165.9,pre-proline
-48.2,133.4,pre-proline
-79.2,138.2,pre-proline
-137.0,123.7,pre-proline
-100.8,130.2,pre-proline
-49.3,144.2,pre-proline
-77.8,143.2,pre-proline
-160.4,154.9,pre-proline
-75.1,132.4,pre-proline
-106.3,157.9,pre-proline
-127.0,123.5,pre-proline
-92.3,152.4,pre-proline
-78.4,154.0,pre-proline
-66.2,144.9,pre-proline
-132.3,78.7,pre-proline
-57.0,156.8,pre-proline
-88.6,128.1,pre-proline
-116.0,156.9,pre-proline
-43.7,132.4,pre-proline
-150.2,-177.3,pre-proline
-45.5,-40.3,pre-proline
-124.6,149.3,pre-proline
-76.6,149.6,pre-proline
-132.5,104.5,pre-proline
-150.7,75.9,pre-proline
-119.9,133.5,pre-proline
-59.0,117.8,pre-proline
-131.3,141.4,pre-proline
-69.1,132.5,pre-proline
-117.9,154.9,pre-proline
-100.4,138.5,pre-proline
-103.5,154.9,pre-proline
-72.2,151.5,pre-proline
-125.2,134.5,pre-proline
-76.7,124.4,pre-proline
-118.2,130.7,pre-proline
-141.0,149.2,pre-proline
-136.3,79.8,pre-proline
-157.9,135.4,pre-proline
-51.1,-46.6,pre-proline
-56.8,174.6,pre-proline
-78.0,147.0,pre-proline
-54.2,156.8,pre-proline
-66.5,141.5,pre-proline
-57.6,-36.9,pre-proline
-114.1,126.7,pre-proline
-76.2,122.6,pre-proline
-138.2,161.0,pre-proline
-70.1,119.1,pre-proline
-142.7,174.4,pre-proline
-155.0,157.5,pre-proline
-71.0,135.1,pre-proline
-109.3,166.8,pre-proline
-115.6,148.7,pre-proline
-131.8,74.2,pre-proline
-104.9,127.4,pre-proline
-81.1,130.1,pre-proline
-152.7,147.6,pre-proline
-139.1,149.6,pre-proline
-58.8,-21.1,pre-proline
-143.7,156.6,pre-proline
-75.5,127.3,pre-proline
-55.3,125.3,pre-proline
-57.2,-41.8,pre-proline
-62.8,-48.0,pre-proline
-147.0,122.0,pre-proline
-52.5,141.8,pre-proline
-131.7,87.1,pre-proline
-136.1,148.2,pre-proline
-52.9,-43.7,pre-proline
-88.5,161.9,pre-proline
-127.0,146.9,pre-proline
-140.5,150.8,pre-proline
-55.1,138.1,pre-proline
-155.0,166.8,pre-proline
-83.8,135.2,pre-proline
-101.4,145.4,pre-proline
-128.2,144.2,pre-proline
-129.8,154.0,pre-proline
-109.7,118.1,pre-proline
-140.6,62.1,pre-proline
-68.8,159.8,pre-proline
-127.8,152.5,pre-proline
-125.7,141.9,pre-proline
-119.4,95.4,pre-proline
-63.6,-41.4,pre-proline
-105.7,129.1,pre-proline
-135.0,80.3,pre-proline
-76.4,159.7,pre-proline
-146.0,95.4,pre-proline
-152.7,159.8,pre-proline
-138.5,153.3,pre-proline
-98.8,118.0,pre-proline
-142.4,151.6,pre-proline
-50.9,156.0,pre-proline
-70.9,143.9,pre-proline
-152.2,149.7,pre-proline
-96.8,112.7,pre-proline
-133.2,79.0,pre-proline
-54.7,-48.7,pre-proline
-130.9,88.4,pre-proline
-119.6,117.4,pre-proline
-120.3,127.7,pre-proline
-125.9,145.1,pre-proline
-82.2,151.4,pre-proline
-67.1,143.5,pre-proline
-49.4,-38.5,pre-proline
-101.9,114.8,pre-proline
-60.9,145.4,pre-proline
-45.5,125.1,pre-proline
-50.2,126.7,pre-proline
-142.3,98.3,pre-proline
-134.0,168.3,pre-proline
-70.8,137.6,pre-proline
-116.9,144.2,pre-proline
-152.8,150.0,pre-proline
-133.0,139.5,pre-proline
-111.2,117.5,pre-proline
-58.3,163.8,pre-proline
-144.3,62.3,pre-proline
-70.4,125.0,pre-proline
-142.5,122.2,pre-proline
-48.3,123.3,pre-proline
-82.3,147.7,pre-proline
-157.6,43.7,pre-proline
-69.6,146.7,pre-proline
-114.2,123.6,pre-proline
-172.0,124.8,pre-proline
-44.5,122.7,pre-proline
-64.7,163.9,pre-proline
-122.9,167.2,pre-proline
-125.6,145.9,pre-proline
-77.2,127.9,pre-proline
-68.8,140.1,pre-proline
-119.1,146.7,pre-proline
-60.0,-35.2,pre-proline
-106.5,145.3,pre-proline
-117.3,146.8,pre-proline
-109.9,94.0,pre-proline
-59.8,126.4,pre-proline
-64.6,124.7,pre-proline
-122.4,134.2,pre-proline
-67.4,156.7,pre-proline
-45.3,120.4,pre-proline
-93.2,132.0,pre-proline
-125.7,126.2,pre-proline
-86.8,166.0,pre-proline
-132.4,144.5,pre-proline
-108.6,149.8,pre-proline
-111.9,63.3,pre-proline
-70.2,162.1,pre-proline
-104.1,128.4,pre-proline
-80.7,151.1,pre-proline
-62.3,135.0,pre-proline
-143.7,146.4,pre-proline
-90.1,112.0,pre-proline
-68.9,152.3,pre-proline
-113.0,131.5,pre-proline
-157.8,155.0,pre-proline
-110.6,142.1,pre-proline
-65.4,145.2,pre-proline
-116.9,115.4,pre-proline
-66.1,157.8,pre-proline
-70.7,125.9,pre-proline
-67.7,144.6,pre-proline
-127.3,123.4,pre-proline
-64.6,128.2,pre-proline
-50.3,-27.7,pre-proline
-64.4,-18.8,pre-proline
-61.9,142.6,pre-proline
-34.1,160.6,pre-proline
-62.3,141.1,pre-proline
-126.4,141.6,pre-proline
-78.9,153.4,pre-proline
-52.5,161.5,pre-proline
-68.8,119.5,pre-proline
-55.0,131.9,pre-proline
-58.6,157.3,pre-proline
-132.6,118.1,pre-proline
-142.0,150.5,pre-proline
-61.4,122.2,pre-proline
-124.3,123.1,pre-proline
-97.9,127.7,pre-proline
-72.1,144.1,pre-proline
-141.9,133.1,pre-proline
-72.6,154.5,pre-proline
-61.5,-41.5,pre-proline
-72.1,153.8,pre-proline
-123.9,134.4,pre-proline
-57.7,-31.5,pre-proline
-50.0,132.2,pre-proline
-107.5,93.8,pre-proline
-78.2,130.0,pre-proline
-50.2,132.2,pre-proline
-111.6,171.1,pre-proline
-129.2,65.1,pre-proline
-127.6,144.1,pre-proline
-133.8,86.4,pre-proline
-59.4,-40.4,pre-proline
-67.8,140.1,pre-proline
-118.8,66.6,pre-proline
-61.8,143.6,pre-proline
-76.6,152.1,pre-proline
-82.1,83.5,pre-proline
-123.8,160.7,pre-proline
-135.1,131.5,pre-proline
-124.9,-176.1,pre-proline
-52.6,-36.3,pre-proline
-63.5,-31.6,pre-proline
-136.0,139.6,pre-proline
-97.0,131.0,pre-proline
-118.4,141.6,pre-proline
-75.8,166.9,pre-proline
-107.9,124.4,pre-proline
-141.0,157.2,pre-proline
-59.7,-42.4,pre-proline
-116.8,151.1,pre-proline
-126.9,99.5,pre-proline
-54.3,165.4,pre-proline
-57.4,112.8,pre-proline
-93.8,115.4,pre-proline
-105.7,158.8,pre-proline
-55.1,-47.1,pre-proline
-83.9,151.1,pre-proline
-79.4,125.4,pre-proline
-124.9,164.6,pre-proline
-89.9,129.3,pre-proline
-55.7,-47.2,pre-proline
-80.7,130.7,pre-proline
-82.4,144.3,pre-proline
-72.3,139.0,pre-proline
-127.6,116.6,pre-proline
-56.4,134.6,pre-proline
-63.1,-41.0,pre-proline
-129.3,78.7,pre-proline
-134.3,69.6,pre-proline
-44.1,-52.4,pre-proline
-131.3,124.1,pre-proline
-53.2,137.2,pre-proline
-120.9,174.4,pre-proline
-132.9,161.7,pre-proline
-142.6,152.2,pre-proline
-131.2,129.1,pre-proline
-66.5,134.2,pre-proline
-61.0,-45.6,pre-proline
-138.7,131.5,pre-proline
-74.6,157.7,pre-proline
-77.5,175.4,pre-proline
-81.7,115.4,pre-proline
-124.3,131.4,pre-proline
-117.8,148.4,pre-proline
-120.6,139.5,pre-proline
-63.2,131.4,pre-proline
-44.8,-47.4,pre-proline
-42.5,-37.1,pre-proline
-119.9,148.9,pre-proline
-56.9,140.0,pre-proline
-105.5,143.3,pre-proline
-80.7,137.5,pre-proline
-134.9,68.7,pre-proline
-109.3,144.8,pre-proline
-127.7,152.7,pre-proline
-101.1,139.2,pre-proline
-94.7,138.5,pre-proline
-126.5,130.5,pre-proline
-52.9,168.4,pre-proline
-69.0,165.3,pre-proline
-69.4,151.9,pre-proline
-145.1,141.2,pre-proline
-118.4,61.8,pre-proline
-46.9,137.2,pre-proline
-41.0,128.4,pre-proline
-152.4,59.0,pre-proline
-109.0,119.5,pre-proline
-77.3,135.1,pre-proline
-80.9,122.3,pre-proline
-49.8,-44.4,pre-proline
-52.9,-56.9,pre-proline
-157.3,173.4,pre-proline
-122.4,91.6,pre-proline
-106.4,74.3,pre-proline
-91.7,154.6,pre-proline
-92.0,131.8,pre-proline
-65.9,138.3,pre-proline
-70.1,132.1,pre-proline
-65.0,140.5,pre-proline
-117.6,135.3,pre-proline
-110.0,117.0,pre-proline
-75.9,158.3,pre-proline
-119.1,114.7,pre-proline
-133.1,139.0,pre-proline
-119.5,147.7,pre-proline
-135.6,148.6,pre-proline
-131.6,78.6,pre-proline
-57.2,112.2,pre-proline
-55.9,-51.1,pre-proline
-112.8,142.2,pre-proline
-151.5,113.2,pre-proline
-94.9,129.3,pre-proline
-129.3,121.3,pre-proline
-155.0,137.2,pre-proline
-70.0,143.4,pre-proline
-61.8,165.4,pre-proline
-161.5,-179.6,pre-proline
-94.7,134.5,pre-proline
-147.6,86.9,pre-proline
-82.4,127.7,pre-proline
-64.3,164.3,pre-proline
-118.0,126.4,pre-proline
-119.2,129.4,pre-proline
-124.1,134.5,pre-proline
-70.5,121.3,pre-proline
-113.0,121.5,pre-proline
-60.0,168.7,pre-proline
-62.3,118.6,pre-proline
-81.4,133.4,pre-proline
-117.2,137.5,pre-proline
-129.1,107.3,pre-proline
-94.9,139.4,pre-proline
-144.0,75.5,pre-proline
-60.1,132.9,pre-proline
-117.6,156.1,pre-proline
-119.1,116.0,pre-proline
-167.9,150.6,pre-proline
-58.2,-50.5,pre-proline
-56.8,139.9,pre-proline
-106.0,165.9,pre-proline
-137.4,72.6,pre-proline
-64.2,147.5,trans-proline
-62.6,172.5,trans-proline
-65.6,158.0,trans-proline
-50.5,-34.9,trans-proline
-75.0,-14.1,trans-proline
-65.5,-32.4,trans-proline
-81.9,155.0,trans-proline
-63.0,-29.5,trans-proline
-65.7,-39.0,trans-proline
-68.4,-14.4,trans-proline
-67.6,151.4,trans-proline
-64.6,140.7,trans-proline
-66.5,155.1,trans-proline
-71.5,147.6,trans-proline
-60.8,-17.7,trans-proline
-51.3,136.1,trans-proline
-80.5,164.6,trans-proline
-68.4,-28.5,trans-proline
-53.1,-50.5,trans-proline
-75.4,135.3,trans-proline
-61.8,-26.1,trans-proline
-67.8,154.7,trans-proline
-61.1,142.7,trans-proline
-48.9,-51.7,trans-proline
-70.0,-37.2,trans-proline
-69.5,129.4,trans-proline
-74.1,-14.7,trans-proline
-55.3,-25.6,trans-proline
-55.5,-32.0,trans-proline
-71.0,153.8,trans-proline
-59.3,-28.3,trans-proline
-68.8,-30.5,trans-proline
-70.9,136.6,trans-proline
-63.1,142.6,trans-proline
-59.1,136.2,trans-proline
-64.7,-5.9,trans-proline
-50.2,-34.6,trans-proline
-60.2,142.0,trans-proline
-86.0,151.8,trans-proline
-72.6,-15.4,trans-proline
-51.5,-44.9,trans-proline
-71.5,-35.6,trans-proline
-67.9,-7.7,trans-proline
-54.2,-34.4,trans-proline
-57.4,140.2,trans-proline
-58.4,-31.3,trans-proline
-58.1,123.1,trans-proline
-61.8,-32.2,trans-proline
-57.1,-26.0,trans-proline
-63.4,-30.2,trans-proline
-51.4,-23.6,trans-proline
-58.8,147.6,trans-proline
-59.9,-34.6,trans-proline
-52.7,145.5,trans-proline
-92.1,151.9,trans-proline
-66.5,-21.5,trans-proline
-70.7,151.6,trans-proline
-55.3,-29.8,trans-proline
-55.1,-35.8,trans-proline
-34.2,139.7,trans-proline
-61.9,-23.4,trans-proline
-71.9,151.6,trans-proline
-59.2,-26.6,trans-proline
-65.9,143.3,trans-proline
-57.5,144.4,trans-proline
-54.2,153.2,trans-proline
-51.7,-34.1,trans-proline
-72.1,-13.1,trans-proline
-60.6,139.4,trans-proline
-55.1,-50.2,trans-proline
-60.5,-14.3,trans-proline
-61.6,155.9,trans-proline
-48.8,-38.4,trans-proline
-68.6,143.3,trans-proline
-58.9,-36.9,trans-proline
-70.3,167.4,trans-proline
-76.8,135.7,trans-proline
-61.0,-19.4,trans-proline
-68.2,-28.4,trans-proline
-64.8,151.5,trans-proline
-54.4,-35.0,trans-proline
-48.3,-20.8,trans-proline
-77.2,165.6,trans-proline
-48.9,-44.8,trans-proline
-48.8,-27.1,trans-proline
-50.7,141.1,trans-proline
-48.4,120.5,trans-proline
-46.5,142.8,trans-proline
-47.6,144.0,trans-proline
-65.0,-31.2,trans-proline
-63.0,-25.1,trans-proline
-54.3,-43.5,trans-proline
-50.9,133.7,trans-proline
-52.4,146.6,trans-proline
-72.2,5.1,trans-proline
-65.7,131.7,trans-proline
-65.7,160.2,trans-proline
-55.7,146.2,trans-proline
-72.7,163.9,trans-proline
-70.5,-14.8,trans-proline
-55.9,-46.3,trans-proline
-73.6,160.5,trans-proline
-60.6,-30.6,trans-proline
-66.1,143.1,trans-proline
-64.9,-1.3,trans-proline
-64.2,-26.7,trans-proline
-69.4,139.0,trans-proline
-59.1,-22.7,trans-proline
-61.5,-28.0,trans-proline
-61.6,155.6,trans-proline
-69.7,-33.4,trans-proline
-65.9,-29.5,trans-proline
-51.8,134.0,trans-proline
-49.6,-40.7,trans-proline
-61.8,-5.2,trans-proline
-72.9,146.8,trans-proline
-60.0,139.3,trans-proline
-63.9,154.3,trans-proline
-61.7,157.7,trans-proline
-51.9,-53.7,trans-proline
-64.2,149.1,trans-proline
-60.8,143.3,trans-proline
-72.3,142.2,trans-proline
-69.3,-25.7,trans-proline
-85.1,166.7,trans-proline
-52.6,159.9,trans-proline
-54.8,136.2,trans-proline
-75.4,149.4,trans-proline
-68.5,152.1,trans-proline
-60.9,160.0,trans-proline
-78.7,147.1,trans-proline
-78.9,160.4,trans-proline
-61.1,149.4,trans-proline
-53.3,-47.9,trans-proline
-68.4,-17.0,trans-proline
-55.0,149.8,trans-proline
-59.6,-27.6,trans-proline
-60.4,145.6,trans-proline
-70.0,-43.5,trans-proline
-73.3,149.4,trans-proline
-63.8,159.2,trans-proline
-44.5,131.1,trans-proline
-54.9,-38.1,trans-proline
-60.0,133.2,trans-proline
-65.4,165.0,trans-proline
-41.2,128.2,trans-proline
-70.5,168.1,trans-proline
-53.8,144.9,trans-proline
-48.4,-42.1,trans-proline
-70.9,144.7,trans-proline
-59.9,-33.4,trans-proline
-68.1,167.6,trans-proline
-74.4,148.2,trans-proline
-66.7,153.5,trans-proline
-69.9,164.8,trans-proline
-66.1,132.2,trans-proline
-71.5,157.6,trans-proline
-66.4,138.7,trans-proline
-68.2,162.9,trans-proline
-57.8,153.6,trans-proline
-60.3,-28.6,trans-proline
-60.0,-26.4,trans-proline
-69.8,154.5,trans-proline
-59.3,-40.7,trans-proline
-72.7,170.2,trans-proline
-73.7,151.7,trans-proline
-62.5,-10.6,trans-proline
-70.2,-18.7,trans-proline
-52.8,-23.7,trans-proline
-51.1,-34.9,trans-proline
-73.2,142.3,trans-proline
-62.6,141.2,trans-proline
-65.5,134.9,trans-proline
-78.3,152.4,trans-proline
-70.5,162.3,trans-proline
-47.2,-14.5,trans-proline
-47.3,-35.0,trans-proline
-64.6,168.9,trans-proline
-74.6,-28.6,trans-proline
-52.8,147.6,trans-proline
-67.7,153.3,trans-proline
-70.2,153.1,trans-proline
-56.5,135.9,trans-proline
-72.0,173.7,trans-proline
-65.5,145.7,trans-proline
-53.7,-46.4,trans-proline
-74.6,157.2,trans-proline
-76.6,148.0,trans-proline
-57.3,136.2,trans-proline
-53.7,152.4,trans-proline
-56.2,151.2,trans-proline
-53.0,-36.6,trans-proline
-60.7,148.3,trans-proline
-60.9,-38.3,trans-proline
-49.1,-33.0,trans-proline
-48.4,139.9,trans-proline
-56.6,-23.3,trans-proline
-47.2,-47.8,trans-proline
-58.2,-34.0,trans-proline
-65.8,156.4,trans-proline
-64.7,-19.0,trans-proline
-71.0,159.8,trans-proline
-73.0,162.6,trans-proline
-59.6,-31.4,trans-proline
-60.0,-34.1,trans-proline
-61.2,141.5,trans-proline
-57.5,146.2,trans-proline
-55.9,140.0,trans-proline
-77.7,136.8,trans-proline
-59.9,148.1,trans-proline
-63.0,-13.6,trans-proline
-67.6,-13.8,trans-proline
-68.7,145.9,trans-proline
-71.5,163.4,trans-proline
-59.9,-61.2,trans-proline
-56.2,-38.7,trans-proline
-80.1,167.5,trans-proline
-45.1,-50.6,trans-proline
-59.6,144.2,trans-proline
-74.1,151.3,trans-proline
-51.4,128.9,trans-proline
-60.9,163.7,trans-proline
-56.7,135.0,trans-proline
-60.0,144.0,trans-proline
-79.6,142.4,trans-proline
-51.0,-35.0,trans-proline
-81.7,161.0,trans-proline
-69.4,147.4,trans-proline
-68.4,-29.1,trans-proline
-68.5,-7.2,trans-proline
-56.1,143.7,trans-proline
-61.0,-30.5,trans-proline
-68.5,-25.1,trans-proline
-69.7,-12.7,trans-proline
-68.6,175.3,trans-proline
-70.0,161.1,trans-proline
-55.8,-23.7,trans-proline
-55.1,146.1,trans-proline
-60.6,139.3,trans-proline
-50.7,-22.7,trans-proline
-42.3,-47.6,trans-proline
-52.8,-32.8,trans-proline
-50.1,-35.4,trans-proline
-69.8,134.4,trans-proline
-64.7,153.5,trans-proline
-81.3,169.3,trans-proline
-86.2,153.7,trans-proline
-78.7,-6.8,trans-proline
-53.2,159.7,trans-proline
-79.2,156.7,trans-proline
-74.5,-10.6,trans-proline
-60.6,129.0,trans-proline
-54.4,129.9,trans-proline
-47.7,-30.7,trans-proline
-48.8,139.1,trans-proline
-52.6,-39.9,trans-proline
-65.8,158.1,trans-proline
-60.3,137.3,trans-proline
-67.5,-16.6,trans-proline
-55.9,142.6,trans-proline
-53.2,141.0,trans-proline
-58.9,150.0,trans-proline
-61.8,-42.2,trans-proline
-60.8,146.4,trans-proline
-56.6,143.2,trans-proline
-64.0,152.3,trans-proline
-69.7,150.7,trans-proline
-53.3,-36.0,trans-proline
-66.5,-31.1,trans-proline
-62.2,136.1,trans-proline
-78.8,150.6,trans-proline
-67.0,144.5,trans-proline
-62.4,-23.3,trans-proline
-62.0,-36.8,trans-proline
-48.5,-47.6,trans-proline
-70.0,146.5,trans-proline
-64.2,162.2,trans-proline
-45.3,126.3,trans-proline
-64.9,-28.9,trans-proline
-55.5,146.2,trans-proline
-58.2,-34.6,trans-proline
-53.6,153.1,trans-proline
-58.9,-32.3,trans-proline
-58.9,-26.2,trans-proline
-80.6,161.5,trans-proline
-54.7,-25.1,trans-proline
-71.5,173.4,trans-proline
-55.8,-29.7,trans-proline
-54.0,-48.1,trans-proline
-62.0,136.7,trans-proline
-75.1,-9.1,trans-proline
-59.3,-23.2,trans-proline
-59.0,135.8,trans-proline
-56.1,-28.4,trans-proline
-64.4,-31.0,trans-proline
-69.4,-20.2,trans-proline
-61.4,-26.0,trans-proline
-57.7,-22.1,trans-proline
-63.6,-18.3,trans-proline
-62.7,-19.0,trans-proline
-65.7,-19.4,trans-proline
-63.9,135.5,trans-proline
-62.8,130.8,trans-proline
-48.0,121.6,trans-proline
-73.0,136.5,trans-proline
-74.0,8.4,trans-proline
-59.0,-28.9,trans-proline
-53.6,-30.2,trans-proline
-64.4,135.4,trans-proline
-44.6,-44.3,trans-proline
-80.1,159.2,trans-proline
-57.0,149.6,trans-proline
-58.8,-31.6,trans-proline
-63.8,142.3,trans-proline
-55.8,-40.6,trans-proline
-47.8,-34.0,trans-proline
-70.3,164.7,trans-proline
-53.1,-26.7,trans-proline
-67.9,179.5,trans-proline
-70.9,-26.0,trans-proline
-61.7,145.4,trans-proline
-64.8,121.4,trans-proline
-69.3,147.8,trans-proline
-50.4,152.3,trans-proline
-61.6,-33.6,trans-proline
-61.1,135.0,trans-proline
-75.1,128.8,trans-proline
-58.6,-45.6,trans-proline
-71.7,156.2,trans-proline
-72.1,154.8,trans-proline
-64.9,166.8,trans-proline
-73.3,136.1,trans-proline
-81.1,154.4,trans-proline
-70.2,157.5,trans-proline
-58.5,-21.5,trans-proline
-66.5,152.0,trans-proline
-62.6,139.9,trans-proline
-58.2,-38.1,trans-proline
-65.0,-23.0,trans-proline
-68.2,153.8,trans-proline
-68.9,144.8,trans-proline
-48.0,-26.7,trans-proline
-83.3,155.5,trans-proline
-67.8,150.4,trans-proline
-62.6,157.8,trans-proline
-66.3,-26.1,trans-proline
-71.1,155.7,trans-proline
-67.9,-27.1,trans-proline
-62.5,-18.1,trans-proline
-73.3,142.5,trans-proline
-70.8,150.0,trans-proline
-64.9,-21.9,trans-proline
-78.6,174.1,trans-proline
-51.9,-36.3,trans-proline
-60.8,-26.9,trans-proline
-52.9,-44.8,trans-proline
-71.9,144.9,trans-proline
-57.0,-40.9,trans-proline
-49.5,-46.6,trans-proline
-60.1,145.1,trans-proline
-55.4,-29.0,trans-proline
-73.9,-27.8,trans-proline
-48.6,-38.8,trans-proline
-67.0,158.8,trans-proline
-52.2,120.9,trans-proline
-59.3,-22.6,trans-proline
-67.8,150.0,trans-proline
-72.7,-19.1,trans-proline
-74.7,139.0,trans-proline
-59.4,-11.9,trans-proline
-76.2,-12.8,trans-proline
-61.9,144.9,trans-proline
-50.3,123.7,trans-proline
-86.2,-3.2,trans-proline
-70.5,162.0,trans-proline
-49.3,-40.0,trans-proline
-82.7,143.8,trans-proline
-62.9,-32.2,trans-proline
-61.5,-17.2,trans-proline
-71.1,-13.5,trans-proline
-57.6,-39.7,trans-proline
-64.2,152.0,trans-proline
-51.3,135.7,trans-proline
-76.9,155.1,trans-proline
-59.6,-30.3,trans-proline
-81.1,140.3,trans-proline
-70.8,136.1,trans-proline
-78.9,167.4,trans-proline
-89.1,161.7,trans-proline
-67.8,-8.5,trans-proline
-60.4,161.6,trans-proline
-59.5,137.6,trans-proline
-54.9,-27.5,trans-proline
-58.2,148.2,trans-proline
-67.3,160.0,trans-proline
-59.4,-23.3,trans-proline
-70.0,-41.3,trans-proline
-72.1,153.7,trans-proline
-81.0,156.5,trans-proline
-64.8,163.3,trans-proline
-70.6,157.9,trans-proline
-80.1,156.3,trans-proline
-62.3,170.6,trans-proline
-51.5,-36.8,trans-proline
-61.7,-36.1,trans-proline
-68.2,160.9,trans-proline
-74.3,133.7,trans-proline
-59.4,137.6,trans-proline
-78.8,-14.2,trans-proline
-46.8,-40.1,trans-proline
-82.5,174.5,trans-proline
-51.4,-42.2,trans-proline
-64.7,-28.6,trans-proline
-67.5,-29.0,trans-proline
-70.9,-13.3,trans-proline
-62.4,-20.1,trans-proline
-51.4,-34.9,trans-proline
-80.2,179.0,trans-proline
-62.5,138.7,trans-proline
-60.6,-29.2,trans-proline
-56.0,133.1,trans-proline
-55.0,130.6,trans-proline
-53.3,148.8,trans-proline
-94.2,169.5,trans-proline
-56.9,152.0,trans-proline
-72.9,146.6,trans-proline
-52.0,148.0,trans-proline
-61.6,159.7,trans-proline
-63.3,-29.9,trans-proline
-59.0,-18.8,trans-proline
-73.5,175.1,trans-proline
-61.7,-31.5,trans-proline
-69.6,-16.8,trans-proline
-60.9,-8.0,trans-proline
-62.8,117.5,trans-proline
-65.2,-13.5,trans-proline
-59.1,-34.0,trans-proline
-55.1,139.3,trans-proline
-65.6,140.8,trans-proline
-66.5,155.3,trans-proline
-48.0,133.5,trans-proline
-70.9,175.0,trans-proline
-57.3,140.2,trans-proline
-52.5,-27.6,trans-proline
-64.0,-19.7,trans-proline
-62.4,145.7,trans-proline
-51.8,-24.5,trans-proline
-77.4,156.7,trans-proline
-62.9,158.8,trans-proline
-71.5,160.9,trans-proline
-72.3,143.4,trans-proline
-56.7,154.1,trans-proline
-53.6,-52.1,trans-proline
-75.7,-6.4,trans-proline
-68.2,-3.8,trans-proline
-53.2,151.3,trans-proline
-73.7,174.8,trans-proline
-55.9,-35.5,trans-proline
-60.9,126.7,trans-proline
-53.6,130.5,trans-proline
-59.8,-26.2,trans-proline
-70.7,154.4,trans-proline
-55.0,110.6,trans-proline
-70.5,160.3,trans-proline
-41.5,-51.1,trans-proline
-76.6,162.1,trans-proline
-60.5,-28.0,trans-proline
-54.5,-36.5,trans-proline
-54.9,-49.5,trans-proline
-60.6,0.1,trans-proline
-46.6,127.1,trans-proline
-69.6,-22.7,trans-proline
-64.4,-28.0,trans-proline
-62.2,-18.3,trans-proline
-44.6,-49.2,trans-proline
-54.7,120.6,trans-proline
-67.1,140.9,trans-proline
-59.2,-31.5,trans-proline
-47.2,-45.7,trans-proline
-60.4,151.2,trans-proline
-46.9,-46.9,trans-proline
-59.9,126.0,trans-proline
-46.4,126.8,trans-proline
-58.5,-34.4,trans-proline
-63.0,-21.9,trans-proline
-71.3,155.9,trans-proline
-61.5,-28.4,trans-proline
-58.6,146.2,trans-proline
-69.6,142.2,trans-proline
-70.3,151.8,trans-proline
-70.1,-9.8,trans-proline
-73.4,157.1,trans-proline
-71.4,143.4,trans-proline
-57.2,149.8,trans-proline
-73.0,162.9,trans-proline
-63.0,142.9,trans-proline
-62.9,161.8,trans-proline
-56.5,135.6,trans-proline
-84.9,165.6,trans-proline
-53.7,-11.2,trans-proline
-55.7,-39.8,trans-proline
-76.9,161.4,trans-proline
-55.3,142.6,trans-proline
-62.5,137.5,trans-proline
-69.3,159.9,trans-proline
-63.8,142.5,trans-proline
-64.1,-15.6,trans-proline
-54.9,156.2,trans-proline
-62.5,-27.7,trans-proline
-68.4,-14.8,trans-proline
-57.6,-29.1,trans-proline
-61.2,-36.4,trans-proline
-52.9,136.8,trans-proline
-57.5,-42.1,trans-proline
-48.0,166.3,trans-proline
-55.8,124.4,trans-proline
-55.6,-21.0,trans-proline
-48.4,151.8,trans-proline
-72.2,146.0,trans-proline
-71.0,-7.2,trans-proline
-70.0,-5.4,trans-proline
-66.2,149.5,trans-proline
-62.4,-39.9,trans-proline
-69.9,154.8,trans-proline
-61.7,131.4,trans-proline
-63.6,-34.0,trans-proline
-73.8,155.6,trans-proline
-68.5,-24.8,trans-proline
-69.5,-14.4,trans-proline
-76.6,-6.9,trans-proline
-69.8,150.6,trans-proline
-67.7,-10.8,trans-proline
-58.5,-35.9,trans-proline
-68.2,153.0,trans-proline
-69.3,136.9,trans-proline
-58.8,156.1,trans-proline
-65.4,-38.3,trans-proline
-59.5,137.0,trans-proline
-71.3,-18.6,trans-proline
-51.5,147.5,trans-proline
-64.9,159.0,trans-proline
-71.7,-27.5,trans-proline
-71.9,162.0,trans-proline
-61.7,-22.2,trans-proline
-60.4,138.3,trans-proline
-67.8,131.6,trans-proline
-63.4,-32.3,trans-proline
-68.1,-14.8,trans-proline
-63.0,-18.4,trans-proline
-53.2,-35.0,trans-proline
-57.1,159.1,trans-proline
-74.9,-7.4,trans-proline
-56.2,-33.5,trans-proline
-53.6,142.8,trans-proline
-66.4,-21.9,trans-proline
-70.2,-13.3,trans-proline
-51.1,136.0,trans-proline
-59.1,143.9,trans-proline
-85.6,157.8,trans-proline
-66.1,-13.9,trans-proline
-45.9,-46.6,trans-proline
-62.2,140.4,trans-proline
-57.9,162.4,trans-proline
-61.7,135.7,trans-proline
-57.2,149.2,trans-proline
-56.1,138.9,trans-proline
-65.0,-29.9,trans-proline
-72.0,139.5,trans-proline
-61.6,-43.0,trans-proline
-70.8,142.7,trans-proline
-58.2,-37.2,trans-proline
-60.3,-23.8,trans-proline
-70.0,158.6,trans-proline
-51.8,126.7,trans-proline
-74.9,161.2,trans-proline
-60.3,139.7,trans-proline
-65.7,140.0,trans-proline
-59.0,139.1,trans-proline
-62.5,166.1,trans-proline
-59.3,158.2,trans-proline
-64.0,-16.8,trans-proline
-62.1,165.0,trans-proline
-71.9,155.1,trans-proline
-68.2,144.2,trans-proline
-65.4,162.8,trans-proline
-56.0,-25.0,trans-proline
-77.1,154.1,trans-proline
-64.2,-12.6,trans-proline
-49.5,134.3,trans-proline
-73.0,138.2,trans-proline
-78.0,149.5,trans-proline
-43.0,134.8,trans-proline
-73.1,157.7,trans-proline
-42.2,154.0,trans-proline
-76.2,-18.4,trans-proline
-59.8,-30.9,trans-proline
-74.0,148.3,trans-proline
-80.9,165.5,trans-proline
-59.4,-33.6,trans-proline
-47.3,-37.0,trans-proline
-69.9,-15.1,trans-proline
-64.4,141.3,trans-proline
-47.3,152.2,trans-proline
-67.8,158.6,trans-proline
-59.6,155.6,trans-proline
-65.4,-13.7,trans-proline
-75.5,-13.0,trans-proline
-61.6,-31.5,trans-proline
-67.2,155.0,trans-proline
-60.3,136.5,trans-proline
-65.0,151.3,trans-proline
-67.0,160.9,trans-proline
-58.3,-42.7,trans-proline
-51.6,-29.4,trans-proline
-66.3,140.0,trans-proline
-64.0,161.5,trans-proline
-70.4,142.3,trans-proline
-58.2,141.4,trans-proline
-63.6,146.7,trans-proline
-61.2,138.8,trans-proline
-62.3,-7.1,trans-proline
-58.6,-36.7,trans-proline
-57.7,125.1,trans-proline
-61.1,-28.4,trans-proline
-60.9,-26.5,trans-proline
-56.5,138.2,trans-proline
-76.3,-22.6,trans-proline
-66.0,-30.8,trans-proline
-71.7,169.0,trans-proline
-67.6,157.3,trans-proline
-57.9,-24.7,trans-proline
-65.4,-20.3,trans-proline
-68.4,-33.2,trans-proline
-48.3,127.6,trans-proline
-59.9,-24.3,trans-proline
-58.1,-31.3,trans-proline
-55.1,-35.5,trans-proline
-62.0,-19.4,trans-proline
-54.0,-32.0,trans-proline
-54.6,-26.6,trans-proline
-69.1,156.5,trans-proline
-57.5,-17.7,trans-proline
-59.6,-7.7,trans-proline
-77.1,153.0,trans-proline
-71.8,160.1,trans-proline
-50.7,-35.6,trans-proline
-63.5,142.2,trans-proline
-62.5,147.4,trans-proline
-52.4,144.3,trans-proline
-51.2,-32.4,trans-proline
-69.5,142.5,trans-proline
-61.7,148.7,trans-proline
-49.5,-35.8,trans-proline
-74.3,146.3,trans-proline
-64.9,-27.3,trans-proline
-49.7,-27.7,trans-proline
-61.1,-27.5,trans-proline
-56.9,-31.7,trans-proline
-54.1,144.2,trans-proline
-64.6,-15.7,trans-proline
-67.8,-21.7,trans-proline
-72.9,-9.3,trans-proline
-51.0,-18.2,trans-proline
-75.2,168.3,trans-proline
-45.2,-41.8,trans-proline
-75.4,158.7,trans-proline
-62.4,169.2,trans-proline
-74.5,145.0,trans-proline
-59.6,-28.7,trans-proline
-73.8,151.5,trans-proline
-61.2,-36.4,trans-proline
-63.8,-31.0,trans-proline
-54.7,-43.6,trans-proline
-48.3,-34.2,trans-proline
-48.4,-22.2,trans-proline
-76.8,140.6,trans-proline
-53.2,143.1,trans-proline
-77.4,147.6,trans-proline
-73.1,-11.1,trans-proline
-66.5,127.2,trans-proline
-60.8,137.2,trans-proline
-62.1,137.7,trans-proline
-53.7,-47.0,trans-proline
-61.4,129.1,trans-proline
-70.8,153.6,trans-proline
-67.6,170.9,trans-proline
-82.3,146.1,trans-proline
-87.0,154.0,trans-proline
-60.4,158.7,trans-proline
-74.4,150.3,trans-proline
-50.6,-39.0,trans-proline
-55.3,133.6,trans-proline
-64.4,-19.7,trans-proline
-62.9,-5.2,trans-proline
-61.8,155.7,trans-proline
-70.6,146.4,trans-proline
-67.3,144.9,trans-proline
-66.1,156.1,trans-proline
-70.2,-9.1,trans-proline
-61.6,-30.9,trans-proline
-64.5,-38.4,trans-proline
-57.1,-22.7,trans-proline
-57.0,-27.9,trans-proline
-86.8,162.4,trans-proline
-57.9,132.8,trans-proline
-58.0,-28.6,trans-proline
-54.4,-41.9,trans-proline
-62.7,143.9,trans-proline
-62.4,-30.5,trans-proline
-69.8,159.9,trans-proline
-57.2,-35.9,trans-proline
-81.0,173.3,trans-proline
-48.7,-27.3,trans-proline
-58.0,141.5,trans-proline
-65.1,-33.6,trans-proline
-72.7,156.0,trans-proline
-70.8,156.9,trans-proline
-62.9,-10.2,trans-proline
-58.1,141.5,trans-proline
-46.4,-49.6,trans-proline
-53.4,-38.6,trans-proline
-62.3,148.0,trans-proline
-68.8,-11.9,trans-proline
-54.6,139.0,trans-proline
-56.1,-44.0,trans-proline
-54.0,143.1,trans-proline
-67.1,-13.0,trans-proline
-68.5,111.1,trans-proline
-67.2,-15.5,trans-proline
-75.5,162.2,trans-proline
-69.9,-20.0,trans-proline
-49.5,-54.2,trans-proline
-50.9,-48.7,trans-proline
-69.6,166.4,trans-proline
-55.2,-34.7,trans-proline
-56.1,136.9,trans-proline
-51.8,139.0,trans-proline
-56.5,-16.4,trans-proline
-69.1,-17.2,trans-proline
-87.7,178.1,trans-proline
-70.7,153.6,trans-proline
-68.6,153.0,trans-proline
-65.4,161.0,trans-proline
-71.8,162.5,trans-proline
-81.2,177.4,trans-proline
-60.0,-31.9,trans-proline
-59.3,149.6,trans-proline
-74.5,155.8,trans-proline
-56.9,-40.4,trans-proline
-61.4,-37.5,trans-proline
-60.9,151.9,trans-proline
-45.2,-54.4,trans-proline
-48.0,142.4,trans-proline
-57.5,-42.6,trans-proline
-57.1,153.5,trans-proline
-64.4,140.8,trans-proline
-47.5,-49.9,trans-proline
-65.1,141.0,trans-proline
-53.1,128.2,trans-proline
-58.3,126.0,trans-proline
-66.6,-32.0,trans-proline
-69.2,157.7,trans-proline
-55.5,130.3,trans-proline
-86.6,173.0,trans-proline
-65.7,144.1,trans-proline
-66.1,-17.8,trans-proline
-48.1,151.2,trans-proline
-63.1,144.1,trans-proline
-58.8,152.7,trans-proline
-72.5,155.3,trans-proline
-58.4,-31.1,trans-proline
-54.4,134.5,trans-proline
-58.7,-35.4,trans-proline
-66.1,151.5,trans-proline
-58.3,-57.5,trans-proline
-56.2,137.0,trans-proline
-60.9,-29.3,trans-proline
-61.3,-22.3,trans-proline
-58.7,141.8,trans-proline
-56.5,-11.7,trans-proline
-73.5,-170.1,trans-proline
-71.7,144.8,trans-proline
-72.9,157.8,trans-proline
-64.1,-31.5,trans-proline
-57.1,-30.4,trans-proline
-67.5,147.1,trans-proline
-57.3,140.9,trans-proline
-75.1,144.2,trans-proline
-70.1,141.4,trans-proline
-63.6,154.0,trans-proline
-60.2,-45.6,trans-proline
-63.5,-34.5,trans-proline
-72.5,133.7,trans-proline
-71.2,145.8,trans-proline
-50.0,-40.7,trans-proline
-69.8,151.5,trans-proline
-58.7,145.4,trans-proline
-57.6,-29.3,trans-proline
-65.5,-26.0,trans-proline
-53.3,-40.0,trans-proline
-67.3,145.2,trans-proline
-60.8,-35.1,trans-proline
-66.4,-0.4,trans-proline
-51.9,-32.1,trans-proline
-71.8,-18.6,trans-proline
-62.3,151.8,trans-proline
-67.2,-26.6,trans-proline
-63.3,-19.0,trans-proline
-62.4,-18.8,trans-proline
-55.7,-36.5,trans-proline
-60.8,170.2,trans-proline
-73.6,-35.4,trans-proline
-67.7,159.7,trans-proline
-55.6,176.3,trans-proline
-80.2,143.5,trans-proline
-56.0,-46.7,trans-proline
-80.4,174.2,trans-proline
-61.0,-43.2,trans-proline
-59.4,157.7,trans-proline
-74.5,171.2,trans-proline
-45.3,-27.9,trans-proline
-69.9,-19.1,trans-proline
-61.3,150.1,trans-proline
-52.5,129.0,trans-proline
-41.3,-54.7,trans-proline
-55.7,-38.5,trans-proline
-63.2,135.4,trans-proline
-69.0,-17.1,trans-proline
-57.6,145.7,trans-proline
-40.6,-51.9,trans-proline
-63.6,153.8,trans-proline
-70.8,160.9,trans-proline
-76.8,147.7,trans-proline
-47.0,-32.2,trans-proline
-56.9,131.7,trans-proline
-75.8,153.1,trans-proline
-44.6,124.6,trans-proline
-72.1,-20.1,trans-proline
-50.1,-34.8,trans-proline
-88.0,153.6,trans-proline
-62.3,-18.5,trans-proline
-59.2,149.4,trans-proline
-79.7,155.6,trans-proline
-56.6,143.2,trans-proline
-58.8,155.1,trans-proline
-54.4,-28.9,trans-proline
-54.2,140.6,trans-proline
-73.4,121.4,trans-proline
-47.0,147.6,trans-proline
-62.0,-5.2,trans-proline
-70.8,143.6,trans-proline
-65.0,124.2,trans-proline
-59.9,-25.5,trans-proline
-81.9,172.1,trans-proline
-52.5,-39.8,trans-proline
-54.8,-42.4,trans-proline
-65.9,125.9,trans-proline
-46.2,122.9,trans-proline
-67.3,134.3,trans-proline
-58.9,-35.6,trans-proline
-60.8,142.6,trans-proline
-58.6,-28.4,trans-proline
-55.2,-34.3,trans-proline
-50.7,141.1,trans-proline
-56.5,143.7,trans-proline
-59.7,143.1,trans-proline
-63.5,152.4,trans-proline
-56.2,128.7,trans-proline
-85.4,145.9,trans-proline
-67.3,133.3,trans-proline
-52.4,158.3,trans-proline
-75.8,142.2,trans-proline
-57.3,-28.7,trans-proline
-54.0,-26.9,trans-proline
-67.2,147.1,trans-proline
-57.9,-7.9,trans-proline
-49.3,144.8,trans-proline
-53.0,148.1,trans-proline
-67.2,165.2,trans-proline
-65.9,149.7,trans-proline
-59.8,139.5,trans-proline
-67.6,153.5,trans-proline
-50.6,-30.2,trans-proline
-63.8,135.6,trans-proline
-66.4,144.7,trans-proline
-57.9,-37.7,trans-proline
-74.7,168.9,trans-proline
-60.6,149.4,trans-proline
-56.6,-37.0,trans-proline
-64.0,-20.6,trans-proline
-61.7,137.1,trans-proline
-53.6,157.7,trans-proline
-64.0,156.9,trans-proline
-76.7,134.5,trans-proline
-69.2,157.9,trans-proline
-75.7,-11.5,trans-proline
-63.9,-22.0,trans-proline
-71.0,166.5,trans-proline
-58.7,-38.9,trans-proline
-43.6,136.6,trans-proline
-67.7,158.2,trans-proline
-73.4,132.5,trans-proline
-67.4,-21.8,trans-proline
-50.6,145.2,trans-proline
-49.2,-47.8,trans-proline
-59.6,150.0,trans-proline
-58.5,141.0,trans-proline
-75.9,148.3,trans-proline
-69.0,148.2,trans-proline
-71.2,-22.4,trans-proline
-63.5,153.8,trans-proline
-61.2,-21.1,trans-proline
-65.6,137.7,trans-proline
-58.9,-38.4,trans-proline
-56.7,-33.1,trans-proline
-66.7,118.6,trans-proline
-54.8,-33.1,trans-proline
-56.6,160.4,trans-proline
-69.1,171.8,trans-proline
-64.7,148.7,trans-proline
-45.1,146.7,trans-proline
-63.9,142.3,trans-proline
-79.8,167.7,trans-proline
-47.3,113.4,trans-proline
-63.5,141.4,trans-proline
-97.5,167.4,trans-proline
-74.9,160.6,trans-proline
-55.6,-38.3,trans-proline
-51.8,141.4,trans-proline
-70.7,150.4,trans-proline
-71.3,143.3,trans-proline
-78.7,160.2,trans-proline
-68.9,149.4,trans-proline
-48.2,-54.9,trans-proline
-54.3,153.5,trans-proline
-73.6,151.1,trans-proline
-67.1,150.0,trans-proline
-69.3,162.4,trans-proline
-68.2,-21.2,trans-proline
-59.0,159.3,trans-proline
-48.5,130.7,trans-proline
-54.2,-20.7,trans-proline
-68.5,138.3,trans-proline
-62.8,145.7,trans-proline
-75.8,163.4,trans-proline
-82.7,-14.7,trans-proline
-51.9,-23.0,trans-proline
-70.8,149.9,trans-proline
-77.6,151.3,trans-proline
-72.1,165.5,trans-proline
-68.1,158.8,trans-proline
-74.1,173.0,trans-proline
-73.0,149.8,trans-proline
-67.7,0.5,trans-proline
-75.0,150.6,trans-proline
-54.8,-21.3,trans-proline
-61.2,-19.1,trans-proline
-68.9,152.5,trans-proline
-59.7,141.0,trans-proline
-48.5,140.0,trans-proline
-59.7,132.1,trans-proline
-73.7,143.1,trans-proline
-63.8,-37.1,trans-proline
-50.5,-51.6,trans-proline
-55.6,-36.8,trans-proline
-58.6,145.4,trans-proline
-80.3,161.7,trans-proline
-62.6,145.9,trans-proline
-58.1,-32.1,trans-proline
-70.2,128.4,trans-proline
-70.0,144.2,trans-proline
-61.0,-25.5,trans-proline
-64.7,144.2,trans-proline
-63.2,-15.8,trans-proline
-60.8,149.9,trans-proline
-70.4,153.7,trans-proline
-59.3,-23.3,trans-proline
-67.5,-24.5,trans-proline
-78.6,150.0,trans-proline
-67.5,152.9,trans-proline
-64.2,132.2,trans-proline
-54.9,145.5,trans-proline
-52.5,-44.7,trans-proline
-54.8,133.2,trans-proline
-53.6,141.9,trans-proline
-70.7,145.9,trans-proline
-58.7,-31.4,trans-proline
-61.0,-15.5,trans-proline
-58.0,142.1,trans-proline
-70.9,156.8,trans-proline
-51.8,-38.9,trans-proline
-69.3,-13.7,trans-proline
-58.1,-29.2,trans-proline
-67.9,152.1,trans-proline
-48.1,141.1,trans-proline
-61.8,157.8,trans-proline
-55.7,139.5,trans-proline
-71.7,147.3,trans-proline
-63.3,-22.5,trans-proline
-57.9,-29.1,trans-proline
-32.2,135.6,trans-proline
-65.3,151.4,trans-proline
-56.4,-33.5,trans-proline
-65.9,-9.0,trans-proline
-58.3,134.7,trans-proline
-51.8,-46.1,trans-proline
-62.5,148.1,trans-proline
-66.1,161.9,trans-proline
-66.0,138.9,trans-proline
-66.4,178.2,trans-proline
-65.1,-22.3,trans-proline
-63.5,-25.1,trans-proline
-68.2,155.9,trans-proline
-48.8,-26.2,trans-proline
-45.2,-46.9,trans-proline
-58.3,150.9,trans-proline
-46.9,-41.3,trans-proline
-50.0,-33.2,trans-proline
-65.5,162.2,trans-proline
-60.1,131.0,trans-proline
-47.6,154.8,trans-proline
-71.6,-16.2,trans-proline
-73.6,153.2,trans-proline
-58.3,-18.8,trans-proline
-72.9,161.0,trans-proline
-78.6,153.0,trans-proline
-65.0,155.2,trans-proline
-57.1,142.6,trans-proline
-80.0,174.9,trans-proline
-53.6,-39.1,trans-proline
-56.2,-24.7,trans-proline
-49.6,-18.0,trans-proline
-55.1,159.4,trans-proline
-53.4,144.4,trans-proline
-54.6,139.4,trans-proline
-76.8,145.2,trans-proline
-58.8,144.0,trans-proline
-67.0,145.2,trans-proline
-50.7,-34.2,trans-proline
-65.5,125.5,trans-proline
-47.1,-61.1,trans-proline
-63.3,131.5,trans-proline
-52.8,154.1,trans-proline
-74.1,141.3,trans-proline
-59.4,-53.2,trans-proline
-53.7,-41.0,trans-proline
-58.0,-31.9,trans-proline
-64.1,145.3,trans-proline
-54.1,146.1,trans-proline
-53.4,145.9,trans-proline
-67.3,154.3,trans-proline
-58.0,149.1,trans-proline
-47.6,-43.3,trans-proline
-60.0,147.7,trans-proline
-43.8,-49.5,trans-proline
-58.5,139.8,trans-proline
-49.0,-32.2,trans-proline
-58.4,147.9,trans-proline
-78.7,165.2,trans-proline
-52.3,-36.6,trans-proline
-60.9,-33.1,trans-proline
-65.9,-12.1,trans-proline
-47.2,-27.8,trans-proline
-65.6,145.4,trans-proline
-76.7,159.7,trans-proline
-77.5,137.7,trans-proline
-72.7,134.0,trans-proline
-69.2,124.0,trans-proline
-58.5,146.9,trans-proline
-53.5,-24.5,trans-proline
-63.0,141.8,trans-proline
-63.0,-49.8,trans-proline
-54.5,145.1,trans-proline
-64.3,-17.4,trans-proline
-64.7,-27.4,trans-proline
-59.4,134.3,trans-proline
-58.6,-41.9,trans-proline
-61.0,148.0,trans-proline
-64.3,163.7,trans-proline
-55.9,-26.5,trans-proline
-56.9,-27.6,trans-proline
-56.2,154.3,trans-proline
-56.3,153.7,trans-proline
-48.3,-33.3,trans-proline
-53.7,156.8,trans-proline
-70.1,-32.2,trans-proline
-64.2,129.8,trans-proline
-57.8,150.4,trans-proline
-62.6,-6.9,trans-proline
-53.0,-51.9,trans-proline
-74.4,155.6,trans-proline
-61.2,126.6,trans-proline
-65.1,130.8,trans-proline
-66.9,132.6,trans-proline
-70.7,138.6,trans-proline
-74.8,-8.8,trans-proline
-67.5,-33.2,trans-proline
-54.3,-30.7,trans-proline
-57.0,155.5,trans-proline
-50.7,128.1,trans-proline
-50.8,146.3,trans-proline
-62.6,-17.2,trans-proline
-65.4,157.6,trans-proline
-69.6,151.0,trans-proline
-65.5,-11.5,trans-proline
-72.1,174.8,trans-proline
-74.9,1.6,trans-proline
-58.5,-23.5,trans-proline
-57.7,131.9,trans-proline
-61.0,-32.4,trans-proline
-75.1,169.7,trans-proline
-62.4,-36.0,trans-proline
-58.0,-43.0,trans-proline
-66.0,-15.0,trans-proline
-68.3,146.1,trans-proline
-54.0,-32.6,trans-proline
-60.0,-33.2,trans-proline
-69.4,-11.8,trans-proline
-67.4,145.6,trans-proline
-55.1,-23.0,trans-proline
-59.9,-31.0,trans-proline
-61.3,-44.9,trans-proline
-64.6,136.4,trans-proline
-51.0,-25.8,trans-proline
-63.9,145.0,trans-proline
-69.5,157.2,trans-proline
-71.9,152.5,trans-proline
-55.9,-36.3,trans-proline
-54.3,145.4,trans-proline
-69.3,142.4,trans-proline
-65.7,143.5,trans-proline
-74.5,159.5,trans-proline
-63.6,149.1,trans-proline
-69.4,138.3,trans-proline
-55.2,-35.0,trans-proline
-65.5,149.2,trans-proline
-68.8,144.4,trans-proline
-63.3,137.9,trans-proline
-76.3,171.8,trans-proline
-57.7,144.6,trans-proline
-52.3,128.6,trans-proline
-74.3,163.1,trans-proline
-56.7,-35.5,trans-proline
-68.4,154.9,trans-proline
-97.3,157.2,trans-proline
-49.8,156.4,trans-proline
-61.1,-31.5,trans-proline
-72.8,155.9,trans-proline
-61.9,-2.5,trans-proline
-72.5,143.8,trans-proline
-60.5,130.4,trans-proline
-58.6,146.5,trans-proline
-67.7,157.0,trans-proline
-62.2,-40.5,trans-proline
-64.4,-23.0,trans-proline
-70.7,156.5,trans-proline
-80.6,146.0,trans-proline
-73.4,165.1,trans-proline
-64.2,147.2,trans-proline
-48.0,117.1,trans-proline
-58.6,124.2,trans-proline
-51.7,-24.4,trans-proline
-67.7,143.2,trans-proline
-58.6,155.7,trans-proline
-57.3,-28.9,trans-proline
-54.7,152.2,trans-proline
-71.9,152.5,trans-proline
-69.0,153.9,trans-proline
-53.7,143.7,trans-proline
-75.4,-3.6,trans-proline
-66.3,-13.7,trans-proline
-75.9,-7.1,trans-proline
-64.2,-41.2,trans-proline
-67.4,155.7,trans-proline
-46.6,-45.4,trans-proline
-66.3,-29.7,trans-proline
-81.4,154.5,trans-proline
-61.0,152.2,trans-proline
-57.0,133.2,trans-proline
-70.8,150.8,trans-proline
-63.2,169.2,trans-proline
-63.6,139.9,trans-proline
-61.4,160.3,trans-proline
-68.6,144.4,trans-proline
-63.8,150.1,trans-proline
-59.5,134.7,trans-proline
-54.2,-44.3,trans-proline
-55.5,-14.2,trans-proline
-48.0,-25.7,trans-proline
-72.3,149.9,trans-proline
-55.1,-31.3,trans-proline
-64.9,-28.9,trans-proline
-70.9,129.0,trans-proline
-60.5,162.2,trans-proline
-72.8,156.7,trans-proline
-64.0,163.7,trans-proline
-66.6,-33.6,trans-proline
-65.5,-13.3,trans-proline
-78.3,162.9,trans-proline
-63.6,162.9,trans-proline
-72.5,151.1,trans-proline
-53.8,-37.5,trans-proline
-78.5,3.3,trans-proline
-56.1,-23.7,trans-proline
-59.7,147.9,trans-proline
-66.3,145.1,trans-proline
-49.1,134.6,trans-proline
-75.1,-13.4,trans-proline
-59.5,133.8,trans-proline
-77.8,151.1,trans-proline
-65.0,155.7,trans-proline
-66.9,152.3,trans-proline
-61.5,146.4,trans-proline
-53.6,-21.6,trans-proline
-75.4,-4.8,trans-proline
-54.9,160.2,trans-proline
-53.8,-23.5,trans-proline
-59.6,134.1,trans-proline
-72.1,160.3,trans-proline
-80.5,-3.8,trans-proline
-64.2,141.5,trans-proline
-57.0,-22.7,trans-proline
-71.7,141.5,trans-proline
-78.8,158.4,trans-proline
-63.8,149.8,trans-proline
-76.8,149.9,trans-proline
-63.3,146.2,trans-proline
-61.9,-36.0,trans-proline
-71.0,155.9,trans-proline
-79.6,150.9,trans-proline
-68.4,-18.8,trans-proline
-62.1,148.4,trans-proline
-72.5,143.3,trans-proline
-57.9,-21.7,trans-proline
-76.6,159.3,trans-proline
-56.1,-36.9,trans-proline
-71.5,156.4,trans-proline
-59.6,151.8,trans-proline
-54.3,150.8,trans-proline
-72.0,-22.1,trans-proline
-59.2,-26.0,trans-proline
-60.0,143.9,trans-proline
-57.7,-22.5,trans-proline
-69.0,143.8,trans-proline
-53.9,125.9,trans-proline
-70.9,131.2,trans-proline
-60.8,-13.1,trans-proline
-70.8,147.2,trans-proline
-58.9,-17.7,trans-proline
-69.7,162.2,trans-proline
-49.6,-19.3,trans-proline
-55.8,147.7,trans-proline
-52.6,-48.1,trans-proline
-54.5,-44.3,trans-proline
-60.6,135.4,trans-proline
-62.0,151.1,trans-proline
-56.6,154.5,trans-proline
-74.8,165.9,trans-proline
-65.7,-29.5,trans-proline
-64.4,-17.1,trans-proline
-55.0,-46.7,trans-proline
-54.6,-21.7,trans-proline
-61.7,-31.1,trans-proline
-61.3,-22.5,trans-proline
-69.0,149.4,trans-proline
-61.9,137.3,trans-proline
-52.7,148.1,trans-proline
-61.9,-26.2,trans-proline
-64.2,143.6,trans-proline
-63.1,-27.7,trans-proline
-76.9,170.3,trans-proline
-67.8,-15.6,trans-proline
-53.5,-19.2,trans-proline
-60.0,143.0,trans-proline
-72.5,168.2,trans-proline
-62.2,149.5,trans-proline
-61.4,-12.0,trans-proline
-66.0,172.8,trans-proline
-80.1,155.4,trans-proline
-51.7,-41.0,trans-proline
-60.2,-25.9,trans-proline
-63.6,-12.3,trans-proline
-78.6,165.7,trans-proline
-53.4,-29.5,trans-proline
-67.3,152.6,trans-proline
-78.6,-176.2,trans-proline
-73.4,153.2,trans-proline
-82.2,172.0,trans-proline
-64.5,-36.1,trans-proline
-71.7,162.3,trans-proline
-59.7,147.5,trans-proline
-52.2,118.9,trans-proline
-60.8,136.4,trans-proline
-72.5,132.6,trans-proline
-57.7,134.4,trans-proline
-54.5,117.4,trans-proline
-46.9,138.4,trans-proline
-67.9,122.7,trans-proline
-63.5,146.8,trans-proline
-39.2,-57.6,trans-proline
-70.0,142.0,trans-proline
-69.3,137.8,trans-proline
-60.7,146.2,trans-proline
-61.1,159.8,trans-proline
-61.2,147.0,trans-proline
-55.6,-39.2,trans-proline
-47.9,-25.7,trans-proline
-56.4,137.0,trans-proline
-52.2,130.3,trans-proline
-67.5,160.8,trans-proline
-73.6,143.2,trans-proline
-56.4,-33.8,trans-proline
-65.2,143.3,trans-proline
-73.4,-14.5,trans-proline
-81.6,165.4,trans-proline
-47.9,157.2,trans-proline
-63.7,154.7,trans-proline
-77.2,160.7,trans-proline
-60.8,-28.6,trans-proline
-65.2,136.7,trans-proline
-64.8,140.2,trans-proline
-53.7,142.9,trans-proline
-55.6,-20.8,trans-proline
-55.2,142.2,trans-proline
-75.3,155.2,trans-proline
-51.9,144.3,trans-proline
-70.5,145.7,trans-proline
-72.4,168.1,trans-proline
-62.1,-40.1,trans-proline
-64.7,-36.6,trans-proline
-59.0,-19.0,trans-proline
-61.2,143.5,trans-proline
-69.7,-12.7,trans-proline
-55.8,-49.2,trans-proline
-61.4,-7.9,trans-proline
-52.1,143.5,trans-proline
-56.2,166.1,trans-proline
-51.3,-22.9,trans-proline
-70.7,159.0,trans-proline
-56.8,-19.7,trans-proline
-65.1,138.5,trans-proline
-69.0,131.2,trans-proline
-55.8,-38.3,trans-proline
-49.3,-44.9,trans-proline
-60.9,133.2,trans-proline
-66.1,153.6,trans-proline
-72.9,145.3,trans-proline
-73.9,142.3,trans-proline
-66.0,159.3,trans-proline
-72.4,162.1,trans-proline
-54.6,127.5,trans-proline
-61.8,156.9,trans-proline
-63.0,128.6,trans-proline
-78.6,160.4,trans-proline
-65.3,157.0,trans-proline
-73.6,142.1,trans-proline
-74.6,-13.7,trans-proline
-66.2,-14.1,trans-proline
-62.7,151.7,trans-proline
-64.9,129.2,trans-proline
-70.1,127.0,trans-proline
-68.2,147.7,trans-proline
-62.5,150.1,trans-proline
-51.1,-43.6,trans-proline
-70.2,160.3,trans-proline
-53.7,-22.3,trans-proline
-61.6,146.9,trans-proline
-55.2,126.2,trans-proline
-57.8,-38.9,trans-proline
-52.4,141.3,trans-proline
-57.2,-26.9,trans-proline
-61.7,-40.6,trans-proline
-52.0,146.8,trans-proline
-57.8,157.5,trans-proline
-64.0,168.8,trans-proline
-64.6,128.1,trans-proline
-58.1,-36.9,trans-proline
-55.8,-17.7,trans-proline
-67.4,-26.1,trans-proline
-58.1,-15.4,trans-proline
-80.7,163.7,trans-proline
-61.3,137.3,trans-proline
-88.6,-1.0,trans-proline
-57.9,161.7,trans-proline
-58.0,146.3,trans-proline
-47.4,123.3,trans-proline
-60.2,-36.1,trans-proline
-59.7,164.1,trans-proline
-53.0,-32.0,trans-proline
-53.8,-39.9,trans-proline
-53.0,-30.6,trans-proline
-78.5,142.3,trans-proline
-45.7,134.4,trans-proline
-68.7,140.9,trans-proline
-69.5,151.5,trans-proline
-63.2,135.0,trans-proline
-60.5,-30.0,trans-proline
-60.4,-30.0,trans-proline
-48.7,-26.7,trans-proline
-47.6,-37.7,trans-proline
-64.9,151.7,trans-proline
-52.0,-41.3,trans-proline
-61.1,153.2,trans-proline
-56.9,153.3,trans-proline
-67.2,141.3,trans-proline
-58.2,-26.5,trans-proline
-74.9,-176.6,trans-proline
-64.0,-41.7,trans-proline
-47.2,-41.8,trans-proline
-56.3,137.0,trans-proline
-68.9,139.3,trans-proline
-78.8,156.8,trans-proline
-47.2,-27.5,trans-proline
-79.4,149.7,trans-proline
-54.3,141.6,trans-proline
-61.9,-14.8,trans-proline
-67.5,158.4,trans-proline
-71.2,143.4,trans-proline
-37.9,126.3,trans-proline
-58.8,-28.2,trans-proline
-57.7,134.7,trans-proline
-61.3,-29.1,trans-proline
-65.9,148.9,trans-proline
-58.3,151.0,trans-proline
-55.2,-31.3,trans-proline
-65.2,150.9,trans-proline
-66.9,-16.9,trans-proline
-54.6,126.5,trans-proline
-52.0,-29.2,trans-proline
-59.8,138.1,trans-proline
-51.5,-40.0,trans-proline
-57.3,-10.3,trans-proline
-71.1,-35.7,trans-proline
-43.8,-43.0,trans-proline
-62.6,130.1,trans-proline
-49.5,-34.3,trans-proline
-64.5,-18.9,trans-proline
-54.8,137.8,trans-proline
-72.7,-20.4,trans-proline
-56.6,-26.7,trans-proline
-55.9,-41.7,trans-proline
-43.8,-39.1,trans-proline
-66.3,161.2,trans-proline
-54.9,155.5,trans-proline
-54.8,-27.6,trans-proline
-70.2,-35.6,trans-proline
-70.9,142.1,trans-proline
-50.0,-28.9,trans-proline
-62.2,156.4,trans-proline
-65.2,136.4,trans-proline
-60.2,146.7,trans-proline
-66.4,-14.5,trans-proline
-65.3,156.9,trans-proline
-55.3,-33.4,trans-proline
-59.9,-21.6,trans-proline
-54.8,-32.3,trans-proline
-58.9,151.6,trans-proline
-59.1,133.0,trans-proline
-62.6,160.1,trans-proline
-57.8,-35.9,trans-proline
-78.6,162.5,trans-proline
-69.0,157.2,trans-proline
-59.5,-30.3,trans-proline
-62.2,147.2,trans-proline
-71.1,-29.2,trans-proline
-66.2,-28.0,trans-proline
-69.9,168.9,trans-proline
-60.0,-20.5,trans-proline
-77.2,-33.2,trans-proline
-56.2,159.9,trans-proline
-66.7,-24.1,trans-proline
-63.3,143.2,trans-proline
-58.0,146.4,trans-proline
-62.2,155.2,trans-proline
-49.9,-46.0,trans-proline
-63.0,170.7,trans-proline
-67.5,134.1,trans-proline
-74.6,145.2,trans-proline
-64.5,-27.0,trans-proline
-64.9,148.2,trans-proline
-67.8,115.2,trans-proline
-71.6,-23.3,trans-proline
-54.3,-40.6,trans-proline
-57.8,-26.6,trans-proline
-62.4,-33.9,trans-proline
-61.3,-29.6,trans-proline
-64.5,132.3,trans-proline
-62.6,117.5,trans-proline
-79.0,158.3,trans-proline
-46.2,-41.5,trans-proline
-50.3,-40.4,trans-proline
-48.8,132.1,trans-proline
-52.4,-37.5,trans-proline
-64.3,142.6,trans-proline
-70.7,-7.5,trans-proline
-63.7,145.1,trans-proline
-65.0,145.8,trans-proline
-70.3,143.1,trans-proline
-63.2,-24.0,trans-proline
-46.5,-48.6,trans-proline
-85.3,162.0,cis-proline
-87.0,0.7,cis-proline
-70.4,148.3,cis-proline
-77.1,152.8,cis-proline
-61.0,140.2,cis-proline
-81.9,159.3,cis-proline
-66.2,165.0,cis-proline
-83.1,154.0,cis-proline
-58.7,155.3,cis-proline
-62.8,157.9,cis-proline
-55.7,156.7,cis-proline
-75.1,164.0,cis-proline
-77.3,172.0,cis-proline
-71.3,153.2,cis-proline
-67.2,145.6,cis-proline
-103.1,-2.8,cis-proline
-74.6,168.2,cis-proline
-79.5,159.7,cis-proline
-79.6,-179.7,cis-proline
-80.7,-7.3,cis-proline
-70.9,140.9,cis-proline
-79.0,153.0,cis-proline
-68.0,166.1,cis-proline
-61.3,164.8,cis-proline
-86.4,-178.3,cis-proline
-60.2,145.3,cis-proline
-83.6,8.5,cis-proline
-95.3,2.0,cis-proline
-88.6,173.1,cis-proline
-84.5,159.4,cis-proline
-84.0,-5.5,cis-proline
-70.0,152.2,cis-proline
-71.1,153.8,cis-proline
-89.7,-14.5,cis-proline
-78.5,162.2,cis-proline
-82.2,173.9,cis-proline
-71.0,166.5,cis-proline
-61.9,141.1,cis-proline
-94.1,2.0,cis-proline
-71.7,151.3,cis-proline
-86.7,15.7,cis-proline
-89.5,-179.5,cis-proline
-81.2,154.0,cis-proline
-91.6,2.1,cis-proline
-65.0,170.3,cis-proline
-86.1,-14.2,cis-proline
-79.2,-5.7,cis-proline
-68.4,150.0,cis-proline
-86.9,178.1,cis-proline
-91.5,159.7,cis-proline
-88.1,-174.8,cis-proline
-78.2,-18.4,cis-proline
-71.5,140.9,cis-proline
-72.1,152.9,cis-proline
-99.4,11.3,cis-proline
-86.8,158.1,cis-proline
-78.1,172.6,cis-proline
-66.0,146.7,cis-proline
-83.7,166.3,cis-proline
-91.5,16.7,cis-proline
-77.7,167.8,cis-proline
-81.3,6.8,cis-proline
-80.4,139.4,cis-proline
-78.9,162.5,cis-proline
-84.1,2.7,cis-proline
-71.8,154.9,cis-proline
-67.1,159.0,cis-proline
-79.5,4.2,cis-proline
-89.7,24.7,cis-proline
-71.2,162.1,cis-proline
-63.7,147.3,cis-proline
-78.4,140.8,cis-proline
-84.8,155.4,cis-proline
-65.7,152.9,cis-proline
-80.7,155.8,cis-proline
-57.3,147.4,cis-proline
-85.7,2.3,cis-proline
-77.4,161.1,cis-proline
-63.9,137.6,cis-proline
-74.1,153.6,cis-proline
-64.9,149.2,cis-proline
-70.8,157.9,cis-proline
-76.1,-13.7,cis-proline
-70.8,155.3,cis-proline
-92.2,168.4,cis-proline
-76.7,172.2,cis-proline
-71.8,153.5,cis-proline
-83.0,164.9,cis-proline
-94.7,168.6,cis-proline
-76.6,166.7,cis-proline
-83.1,-1.6,cis-proline
-83.2,166.5,cis-proline
-100.1,29.7,cis-proline
-96.5,155.4,cis-proline
-95.8,18.7,cis-proline
-67.9,149.3,cis-proline
-74.1,143.5,cis-proline
-76.8,164.7,cis-proline
-54.5,158.8,cis-proline
-91.2,0.6,cis-proline
-64.0,155.6,cis-proline
-92.8,-9.6,cis-proline
-76.3,157.9,cis-proline
-82.3,164.0,cis-proline
-85.4,-5.2,cis-proline
-54.7,149.8,cis-proline
-91.4,176.8,cis-proline
-62.7,149.3,cis-proline
-59.3,150.1,cis-proline
-80.0,163.6,cis-proline
-96.7,10.2,cis-proline
-69.0,148.0,cis-proline
-85.1,158.9,cis-proline
-86.0,1.8,cis-proline
-74.6,149.8,cis-proline
-83.5,157.7,cis-proline
-72.6,157.6,cis-proline
-73.7,145.5,cis-proline
-73.2,163.3,cis-proline
-72.8,160.5,cis-proline
-87.6,6.7,cis-proline
-82.8,-15.1,cis-proline
-83.0,163.8,cis-proline
-80.0,158.5,cis-proline
-71.9,155.3,cis-proline
-75.1,-179.0,cis-proline
-76.1,176.4,cis-proline
-88.4,149.4,cis-proline
-70.3,145.2,cis-proline
-86.7,-12.7,cis-proline
-84.9,145.6,cis-proline
-84.0,-0.2,cis-proline
-67.6,159.9,cis-proline
-100.3,176.9,cis-proline
-75.1,-2.9,cis-proline
-66.2,142.7,cis-proline
-67.2,163.4,cis-proline
-83.4,168.7,cis-proline
-55.9,146.2,cis-proline
-81.8,-12.6,cis-proline
-69.8,156.6,cis-proline
-104.9,15.3,cis-proline
-78.7,159.2,cis-proline
-62.6,172.5,cis-proline
-83.0,153.4,cis-proline
-87.4,-10.9,cis-proline
-83.6,178.3,cis-proline
-94.9,168.2,cis-proline
-72.2,161.3,cis-proline
-78.9,161.9,cis-proline
-71.9,153.6,cis-proline
-75.5,153.3,cis-proline
-56.0,165.3,cis-proline
-75.4,155.5,cis-proline
-81.3,-4.5,cis-proline
-86.4,3.5,cis-proline
-70.8,163.4,cis-proline
-68.9,150.2,cis-proline
-73.8,155.6,cis-proline
-91.7,23.1,cis-proline
-95.2,169.1,cis-proline
-91.4,24.0,cis-proline
-97.2,22.0,cis-proline
-91.6,3.9,cis-proline
-94.8,158.1,cis-proline
-85.8,-2.2,cis-proline
-68.4,154.1,cis-proline
-89.1,22.1,cis-proline
-72.5,147.6,cis-proline
-59.0,145.7,cis-proline
-103.2,28.5,cis-proline
-90.3,9.3,cis-proline
-84.5,165.7,cis-proline
-78.4,-7.8,cis-proline
-86.9,170.3,cis-proline
-91.3,165.6,cis-proline
-77.0,165.1,cis-proline
-79.3,153.2,cis-proline
-75.4,144.5,cis-proline
-88.3,-14.4,cis-proline
-74.7,131.9,cis-proline
-71.0,160.3,cis-proline
-83.5,169.7,cis-proline
-86.3,153.9,cis-proline
-69.6,151.5,cis-proline
-61.3,163.6,cis-proline
-89.8,-1.6,cis-proline
-85.7,163.9,cis-proline
-71.3,160.5,cis-proline
-71.8,174.0,cis-proline
-70.5,152.7,cis-proline
-61.1,145.8,cis-proline
-78.9,156.7,cis-proline
-73.4,175.6,cis-proline
-61.8,139.1,cis-proline
-80.8,164.0,cis-proline
-65.0,145.6,cis-proline
-76.4,169.7,cis-proline
-76.3,153.3,cis-proline
-74.6,130.8,cis-proline
-80.9,150.1,cis-proline
-75.1,-174.2,cis-proline
-87.5,17.2,cis-proline
-61.8,169.1,cis-proline
-72.7,149.8,cis-proline
-87.7,0.5,cis-proline
-66.1,155.9,cis-proline
-80.7,14.7,cis-proline
-79.9,158.2,cis-proline
-81.9,1.2,cis-proline
-74.1,161.6,cis-proline
-86.9,-6.8,cis-proline
-72.0,155.3,cis-proline
-49.0,139.2,cis-proline
-86.2,-6.8,cis-proline
-76.6,1.3,cis-proline
-65.1,150.2,cis-proline
-62.1,153.9,cis-proline
-71.0,145.0,cis-proline
-74.9,161.0,cis-proline
-91.2,10.2,cis-proline
-66.3,146.1,cis-proline
-77.0,152.1,cis-proline
-67.9,153.3,cis-proline
-69.6,142.4,cis-proline
-91.1,-174.6,cis-proline
-87.7,165.9,cis-proline
-66.7,151.1,cis-proline
-59.0,149.3,cis-proline
-70.2,136.6,cis-proline
-83.9,161.5,cis-proline
-87.3,19.1,cis-proline
-77.1,156.5,cis-proline
-77.4,146.7,cis-proline
-75.8,164.4,cis-proline
-82.3,-0.8,cis-proline
-84.6,12.5,cis-proline
-74.6,177.5,cis-proline
-91.3,4.5,cis-proline
-76.4,-14.7,cis-proline
-79.3,159.3,cis-proline
-84.2,152.7,cis-proline
-65.3,131.9,cis-proline
-75.9,150.8,cis-proline
-90.7,174.5,cis-proline
-75.2,154.4,cis-proline
-80.3,-178.6,cis-proline
-75.4,164.6,cis-proline
-82.7,-16.5,cis-proline
-62.8,156.9,cis-proline
-66.8,151.5,cis-proline
-73.2,-7.9,cis-proline
-72.0,161.4,cis-proline
-80.3,162.0,cis-proline
-73.2,152.6,cis-proline
-73.1,151.1,cis-proline
-88.6,169.0,cis-proline
-65.2,158.3,cis-proline
-100.4,15.5,cis-proline
-67.7,144.1,cis-proline
-73.6,154.7,cis-proline
-60.1,157.1,cis-proline
-79.9,8.1,cis-proline
-98.4,172.4,cis-proline
-66.0,159.1,cis-proline
-64.9,151.5,cis-proline
-75.7,160.3,cis-proline
-76.0,-7.0,cis-proline
-69.9,152.6,cis-proline
-74.2,-25.4,cis-proline
-94.8,174.2,cis-proline
-60.3,145.0,cis-proline
-75.2,158.0,cis-proline
-88.1,1.5,cis-proline
-69.9,175.0,cis-proline
-76.4,162.0,cis-proline
-81.7,142.9,cis-proline
-65.6,153.6,cis-proline
-75.0,146.3,cis-proline
-98.8,9.9,cis-proline
-88.5,-5.9,cis-proline
-79.3,176.4,cis-proline
-77.5,-17.5,cis-proline
-71.4,157.9,cis-proline
-59.8,153.4,cis-proline
-63.9,148.7,cis-proline
-66.7,157.4,cis-proline
-94.0,5.0,cis-proline
-62.7,147.9,cis-proline
-72.5,164.1,cis-proline
-64.4,149.8,cis-proline
-77.6,154.8,cis-proline
-81.0,156.5,cis-proline
-72.3,143.5,cis-proline
-64.2,158.9,cis-proline
-83.5,160.7,cis-proline
-83.1,137.6,cis-proline
-75.1,155.8,cis-proline
-91.0,7.8,cis-proline
-73.0,157.2,cis-proline
-58.3,151.2,cis-proline
-91.5,-179.0,cis-proline
-65.5,155.9,cis-proline
-85.9,-20.5,cis-proline
-81.0,162.8,cis-proline
-75.6,135.5,cis-proline
-87.1,-177.4,cis-proline
-75.0,155.2,cis-proline
-76.6,134.4,cis-proline
-72.9,165.1,cis-proline
-73.7,164.4,cis-proline
-83.7,6.7,cis-proline
-39.7,137.3,cis-proline
-87.6,-179.8,cis-proline
-55.5,147.1,cis-proline
-94.6,2.2,cis-proline
-74.6,164.2,cis-proline
-85.2,167.1,cis-proline
-93.3,3.0,cis-proline
-77.6,158.2,cis-proline
-93.7,8.1,cis-proline
-72.1,161.4,cis-proline
-98.0,13.9,cis-proline
-65.8,142.1,cis-proline
-78.6,170.5,cis-proline
-75.4,167.0,cis-proline
-72.5,162.8,cis-proline
-80.4,151.1,cis-proline
-59.5,136.6,cis-proline
-73.8,156.0,cis-proline
-84.5,-22.1,cis-proline
-85.0,153.1,cis-proline
-69.4,143.3,cis-proline
-87.2,155.9,cis-proline
-65.9,168.0,cis-proline
-88.4,171.8,cis-proline
-91.3,16.3,cis-proline
-80.0,167.8,cis-proline
-78.7,168.0,cis-proline
-71.5,162.5,cis-proline
-64.9,158.7,cis-proline
-81.3,11.7,cis-proline
-81.7,163.2,cis-proline
-78.3,162.4,cis-proline
-63.5,173.0,cis-proline
-59.9,140.6,cis-proline
-80.3,167.1,cis-proline
-93.1,-178.5,cis-proline
-66.7,144.4,cis-proline
-60.7,147.0,cis-proline
-78.3,154.7,cis-proline
-76.4,153.2,cis-proline
-86.7,171.5,cis-proline
-79.4,166.2,cis-proline
-93.7,157.2,cis-proline
-67.3,164.1,cis-proline
-72.0,158.3,cis-proline
-74.3,153.8,cis-proline
-79.1,155.0,cis-proline
-63.9,153.5,cis-proline
-77.1,158.6,cis-proline
-76.6,-5.6,cis-proline
-92.5,14.5,cis-proline
-66.4,151.2,cis-proline
-74.4,168.3,cis-proline
-76.4,139.1,cis-proline
-77.0,159.9,cis-proline
-55.4,131.3,cis-proline
-85.5,-2.9,cis-proline
-70.3,173.4,cis-proline
-68.6,151.5,cis-proline
-93.5,166.1,cis-proline
-82.6,178.5,cis-proline
-78.5,161.9,cis-proline
-67.5,171.3,cis-proline
-74.4,157.6,cis-proline
-72.7,149.6,cis-proline
-80.2,165.7,cis-proline
-89.4,176.2,cis-proline
-66.4,146.6,cis-proline
-69.3,149.8,cis-proline
-67.0,156.2,cis-proline
-64.7,144.6,cis-proline
-81.1,0.7,cis-proline
-79.6,176.5,cis-proline
-65.7,152.5,cis-proline
-90.7,16.6,cis-proline
-76.3,146.0,cis-proline
-79.5,160.5,cis-proline
-67.4,164.0,cis-proline
-68.5,166.5,cis-proline
-68.7,152.8,cis-proline
-82.4,178.3,cis-proline
-83.9,159.1,cis-proline
-75.3,169.7,cis-proline
-86.8,-13.2,cis-proline
-84.0,170.9,cis-proline
-91.5,-13.7,cis-proline
-73.5,174.3,cis-proline
-78.7,162.1,cis-proline
-80.1,167.9,cis-proline
-64.6,142.6,cis-proline
-67.1,131.0,cis-proline
-66.9,137.1,cis-proline
-70.1,157.4,cis-proline
-75.9,153.2,cis-proline
-73.0,154.1,cis-proline
-82.2,171.0,cis-proline
-84.8,-4.5,cis-proline
-78.2,163.1,cis-proline
-108.6,11.7,cis-proline
-80.6,158.6,cis-proline
-85.3,9.9,cis-proline
-82.0,142.1,cis-proline
-58.4,143.8,cis-proline
-102.1,30.5,cis-proline
-61.4,152.8,cis-proline
-62.8,157.4,cis-proline
-79.2,161.3,cis-proline
-75.6,152.9,cis-proline
-64.4,146.3,cis-proline
-63.3,153.6,cis-proline
-75.5,166.5,cis-proline
-91.9,1.0,cis-proline
-84.9,-14.1,cis-proline
-65.6,145.6,cis-proline
-85.0,-18.7,cis-proline
-89.5,3.0,cis-proline
-90.6,28.2,cis-proline
-76.4,-30.5,cis-proline
-73.2,163.9,cis-proline
-73.4,152.6,cis-proline
-66.7,165.3,cis-proline
-89.4,-0.8,cis-proline
-66.2,168.8,cis-proline
-93.7,6.7,cis-proline
-59.0,144.2,cis-proline
-92.0,-10.6,cis-proline
-95.6,13.2,cis-proline
-55.7,147.3,cis-proline
-80.5,151.5,cis-proline
-84.8,12.6,cis-proline
-82.1,159.6,cis-proline
-74.3,148.2,cis-proline
-75.3,152.6,cis-proline
-76.8,139.7,cis-proline
-80.4,-12.7,cis-proline
-82.6,164.7,cis-proline
-60.8,152.8,cis-proline
-89.6,1.6,cis-proline
-83.1,-6.7,cis-proline
-64.3,146.2,cis-proline
-60.9,166.6,cis-proline
-71.2,146.8,cis-proline
-86.9,-17.4,cis-proline
-70.4,140.6,cis-proline
-76.8,157.0,cis-proline
-83.9,167.6,cis-proline
-59.8,145.8,cis-proline
-75.6,158.0,cis-proline
-62.8,143.4,cis-proline
-86.7,0.2,cis-proline
-71.0,169.9,cis-proline
-77.2,153.1,cis-proline
-80.7,171.5,cis-proline
-85.5,164.4,cis-proline
-80.3,161.5,cis-proline
-77.7,169.2,cis-proline
-82.3,156.3,cis-proline
-91.6,172.6,cis-proline
-71.2,143.4,cis-proline
-88.3,5.3,cis-proline
-82.1,156.9,cis-proline
-85.6,152.0,cis-proline
-64.4,151.4,cis-proline
-76.6,159.6,cis-proline
-83.3,158.1,cis-proline
-54.0,142.4,cis-proline
-88.2,1.5,cis-proline
-71.6,161.1,cis-proline
-63.7,160.8,cis-proline
-85.6,162.2,cis-proline
-77.3,152.8,cis-proline
-66.5,-179.2,cis-proline
-68.3,154.0,cis-proline
-65.4,158.0,cis-proline
-78.4,165.6,cis-proline
-65.0,163.6,cis-proline
-72.2,157.2,cis-proline
-85.9,177.6,cis-proline
-76.1,147.8,cis-proline
-74.4,162.3,cis-proline
-76.7,145.7,cis-proline
-72.1,142.3,cis-proline
-70.2,159.3,cis-proline
-48.7,140.9,cis-proline
-64.4,133.4,cis-proline
-82.6,149.4,cis-proline
-72.3,164.2,cis-proline
-70.0,142.9,cis-proline
-89.7,6.0,cis-proline
-97.8,-6.4,cis-proline
-83.8,176.8,cis-proline
-84.8,5.2,cis-proline
-91.7,12.3,cis-proline
-63.1,174.5,cis-proline
-101.1,-173.9,cis-proline
-83.2,168.2,cis-proline
-67.0,153.8,cis-proline
-86.2,-15.2,cis-proline
-93.3,2.3,cis-proline
-80.2,-16.1,cis-proline
-81.2,168.9,cis-proline
-79.7,-10.9,cis-proline
-86.6,9.9,cis-proline
-70.7,132.2,cis-proline
-80.8,166.5,cis-proline
-84.3,-3.5,cis-proline
-79.5,161.1,cis-proline
-66.9,148.1,cis-proline
-85.0,161.6,cis-proline
-79.6,156.7,cis-proline
-91.5,-169.4,cis-proline
-73.7,160.8,cis-proline
-78.3,177.3,cis-proline
-82.5,-17.2,cis-proline
-79.8,164.3,cis-proline
-77.3,166.5,cis-proline
-86.7,168.3,cis-proline
-89.0,6.7,cis-proline
-79.3,170.4,cis-proline
-76.4,152.8,cis-proline
-86.0,7.8,cis-proline
-84.8,0.4,cis-proline
-76.8,153.2,cis-proline
-70.1,139.3,cis-proline
-72.4,150.3,cis-proline
-57.5,136.0,cis-proline
-81.2,139.8,cis-proline
-93.4,9.3,cis-proline
-70.5,158.3,cis-proline
-70.5,146.1,cis-proline
-80.9,146.4,cis-proline
-69.7,148.2,cis-proline
-64.9,141.4,cis-proline
-77.2,168.8,cis-proline
-68.3,171.1,cis-proline
-81.9,-1.2,cis-proline
-84.5,166.4,cis-proline
-79.9,166.9,cis-proline
-75.0,132.1,cis-proline
-74.2,138.3,cis-proline
-94.5,-0.2,cis-proline
-85.6,-2.2,cis-proline
-77.5,-17.6,cis-proline
-61.4,134.6,cis-proline
-67.1,153.6,cis-proline
-78.9,156.2,cis-proline
-84.4,9.3,cis-proline
-75.3,161.8,cis-proline
-64.8,127.2,cis-proline
-89.2,173.7,cis-proline
-92.8,6.6,cis-proline
-72.4,138.4,cis-proline
-64.3,137.9,cis-proline
-69.3,151.5,cis-proline
-80.1,-8.4,cis-proline
-70.5,148.0,cis-proline
-64.8,160.7,cis-proline
-71.6,138.9,cis-proline
-61.9,126.5,cis-proline
-55.1,133.4,cis-proline
-75.0,163.3,cis-proline
-71.1,142.6,cis-proline
-76.5,151.8,cis-proline
-75.9,164.4,cis-proline
-83.6,147.8,cis-proline
-51.5,140.5,cis-proline
-60.5,151.2,cis-proline
-88.1,3.9,cis-proline
-76.4,147.8,cis-proline
-65.9,153.0,cis-proline
-71.2,150.1,cis-proline
-75.0,158.7,cis-proline
-71.3,158.3,cis-proline
-61.4,147.5,cis-proline
-53.5,144.8,cis-proline
-64.5,164.0,cis-proline
-72.8,160.4,cis-proline
-77.3,160.6,cis-proline
-76.2,160.7,cis-proline
-68.1,146.4,cis-proline
-83.8,-1.7,cis-proline
-67.9,147.1,cis-proline
-71.4,152.9,cis-proline
-80.7,166.2,cis-proline
-71.9,155.8,cis-proline
-75.0,146.7,cis-proline
-80.4,149.0,cis-proline
-69.7,156.5,cis-proline
-69.2,158.8,cis-proline
-72.8,152.7,cis-proline
-74.0,160.4,cis-proline
-87.4,15.4,cis-proline
-64.7,149.0,cis-proline
-72.1,149.4,cis-proline
-71.3,160.3,cis-proline
-70.0,159.4,cis-proline
-77.8,165.9,cis-proline
-99.0,-8.7,cis-proline
-73.6,160.9,cis-proline
-80.5,-7.8,cis-proline
-83.1,160.7,cis-proline
-91.9,-10.7,cis-proline
-66.7,166.2,cis-proline
-68.4,178.5,cis-proline
-83.3,-2.1,cis-proline
-73.2,133.6,cis-proline
-78.4,150.7,cis-proline
-71.3,163.3,cis-proline
-81.7,169.7,cis-proline
-87.7,14.7,cis-proline
-70.2,163.6,cis-proline
-77.6,148.3,cis-proline
-67.5,151.8,cis-proline
-74.0,159.7,cis-proline
-73.6,146.5,cis-proline
-71.1,140.6,cis-proline
-90.9,16.3,cis-proline
-72.5,161.7,cis-proline
-95.7,-9.8,cis-proline
-80.9,179.6,cis-proline
-76.3,155.4,cis-proline
-86.7,167.7,cis-proline
-65.0,166.6,cis-proline
-93.6,37.8,cis-proline
-71.8,152.0,cis-proline
-94.6,-7.4,cis-proline
-82.1,156.1,cis-proline
-78.5,156.0,cis-proline
-79.1,163.5,cis-proline
-69.4,141.6,cis-proline
-76.1,142.7,cis-proline
-84.7,166.3,cis-proline
-73.5,150.8,cis-proline
-76.8,151.3,cis-proline
-72.6,160.8,cis-proline
-85.7,-12.3,cis-proline
-75.7,167.8,cis-proline
-60.1,136.9,cis-proline
-74.3,148.7,cis-proline
-81.3,-173.0,cis-proline
-77.9,150.1,cis-proline
-76.2,146.6,cis-proline
-93.4,164.7,cis-proline
-65.8,138.6,cis-proline
-79.8,158.3,cis-proline
-60.1,135.9,cis-proline
-65.9,144.4,cis-proline
-68.1,163.9,cis-proline
-69.3,160.7,cis-proline
-64.2,144.8,cis-proline
-90.2,179.5,cis-proline
-73.8,172.7,cis-proline
-55.7,146.6,cis-proline
-73.9,175.6,cis-proline
-89.9,1.5,cis-proline
-90.8,-179.5,cis-proline
-72.3,165.9,cis-proline
-84.7,167.1,cis-proline
-86.2,-18.2,cis-proline
-67.5,157.3,cis-proline
-72.6,179.8,cis-proline
-84.3,162.2,cis-proline
-68.1,154.2,cis-proline
-67.3,168.2,cis-proline
-82.8,164.6,cis-proline
-80.3,166.0,cis-proline
-68.6,168.9,cis-proline
-76.8,149.6,cis-proline
-58.5,151.9,cis-proline
-79.2,154.3,cis-proline
-60.9,145.9,cis-proline
-79.8,158.2,cis-proline
-75.3,173.7,cis-proline
-75.9,170.0,cis-proline
-72.5,-8.9,cis-proline
-65.1,151.2,cis-proline
-88.5,163.1,cis-proline
-77.1,156.8,cis-proline
-68.7,163.8,cis-proline
-81.7,165.8,cis-proline
-73.3,153.8,cis-proline
-67.1,161.4,cis-proline
-86.8,160.8,cis-proline
-77.4,176.9,cis-proline
-53.6,138.1,cis-proline
-64.7,126.1,cis-proline
-67.3,151.2,cis-proline
-83.0,-17.1,cis-proline
-80.8,164.7,cis-proline
-72.8,178.9,cis-proline
-84.9,159.4,cis-proline
-62.5,149.6,cis-proline
-97.6,-6.0,cis-proline
-87.5,158.6,cis-proline
-83.0,164.6,cis-proline
-81.0,167.3,cis-proline
-91.7,-176.2,cis-proline
-79.7,154.6,cis-proline
-74.0,160.0,cis-proline
-85.1,3.8,cis-proline
-79.1,168.2,cis-proline
-79.8,164.4,cis-proline
-77.0,143.9,cis-proline
-73.8,160.1,cis-proline
-84.4,157.5,cis-proline
-90.4,-2.5,cis-proline
-50.7,143.3,cis-proline
-74.4,155.2,cis-proline
-77.2,159.1,cis-proline
-79.5,152.6,cis-proline
-60.9,164.4,cis-proline
-75.1,151.6,cis-proline
-85.4,3.0,cis-proline
-49.7,137.5,cis-proline
-63.9,160.9,cis-proline
-73.2,153.1,cis-proline
-70.9,162.1,cis-proline
-76.2,174.2,cis-proline
-88.5,5.9,cis-proline
-86.2,-175.7,cis-proline
-74.9,156.9,cis-proline
-85.0,164.3,cis-proline
-65.8,139.7,cis-proline
-86.0,171.9,cis-proline
-84.0,174.7,cis-proline
-83.6,155.5,cis-proline
-83.8,160.7,cis-proline
-71.6,155.5,cis-proline
-84.0,174.2,cis-proline
-74.2,139.4,cis-proline
-85.9,-19.8,cis-proline
-88.1,12.4,cis-proline
-78.1,155.4,cis-proline
-75.9,160.3,cis-proline
-88.4,154.1,cis-proline
-78.3,157.8,cis-proline
-77.5,159.2,cis-proline
-68.6,144.1,cis-proline
-72.4,159.7,cis-proline
-80.3,135.6,cis-proline
-63.0,155.2,cis-proline
-68.5,146.9,cis-proline
-81.4,162.8,cis-proline
-88.0,173.1,cis-proline
-74.9,-26.6,cis-proline
-69.4,174.4,cis-proline
-74.3,157.2,cis-proline
-72.5,164.4,cis-proline
-75.2,146.7,cis-proline
-66.0,137.6,cis-proline
-86.9,161.0,cis-proline
-75.4,162.8,cis-proline
-76.3,160.6,cis-proline
-68.8,141.8,cis-proline
-73.0,155.2,cis-proline
-81.8,-7.5,cis-proline
-76.4,145.8,cis-proline
-86.0,-3.2,cis-proline
-75.0,151.3,cis-proline
-71.3,-170.6,cis-proline
-83.5,164.0,cis-proline
-70.9,168.0,cis-proline
-62.6,177.8,cis-proline
-65.3,162.9,cis-proline
-79.1,-17.3,cis-proline
-76.9,149.5,cis-proline
-73.5,147.6,cis-proline
-88.2,167.3,cis-proline
-63.9,155.3,cis-proline
-89.5,161.5,cis-proline
-61.1,160.5,cis-proline
-74.3,157.9,cis-proline
-72.3,159.6,cis-proline
-83.4,174.8,cis-proline
-75.6,10.4,cis-proline
-100.0,10.8,cis-proline
-82.3,164.0,cis-proline
-67.5,154.6,cis-proline
-75.9,169.1,cis-proline
-74.4,166.2,cis-proline
-92.2,179.2,cis-proline
-54.9,163.1,cis-proline
-106.4,-178.3,cis-proline
-77.9,175.6,cis-proline
-78.2,174.7,cis-proline
-81.1,170.7,cis-proline
-51.0,143.8,cis-proline
-97.8,7.1,cis-proline
-101.6,1.0,cis-proline
-87.4,163.7,cis-proline
-95.2,3.6,cis-proline
-96.0,0.3,cis-proline
-81.0,173.7,cis-proline
-71.1,152.1,cis-proline
-94.5,14.6,cis-proline
-82.3,156.9,cis-proline
-89.9,172.3,cis-proline
-68.9,167.8,cis-proline
-81.0,161.0,cis-proline
-79.6,-7.2,cis-proline
-95.3,7.4,cis-proline
-91.4,165.4,cis-proline
-62.6,153.6,cis-proline
-77.3,162.4,cis-proline
-71.8,146.0,cis-proline
-73.8,171.6,cis-proline
-83.0,-5.2,cis-proline
-61.2,159.4,cis-proline
-61.2,152.2,cis-proline
-63.2,150.1,cis-proline
-74.3,172.5,cis-proline
-74.8,164.6,cis-proline
-72.7,171.1,cis-proline
-68.5,153.8,cis-proline
-94.5,3.2,cis-proline
-69.6,146.1,cis-proline
-91.4,18.1,cis-proline
-78.0,-16.7,cis-proline
-67.0,154.5,cis-proline
-83.4,161.3,cis-proline
-91.7,168.1,cis-proline
-74.5,155.5,cis-proline
-108.3,19.6,cis-proline
-90.5,-7.2,cis-proline
-68.0,170.4,cis-proline
-88.2,-5.0,cis-proline
-79.7,5.7,cis-proline
-74.8,161.9,cis-proline
-85.6,161.8,cis-proline
-93.1,-11.9,cis-proline
-83.1,154.7,cis-proline
-76.3,153.7,cis-proline
-66.2,145.3,cis-proline
-74.9,163.7,cis-proline
-65.0,144.6,cis-proline
-63.8,137.6,cis-proline
-59.4,159.3,cis-proline
-75.9,147.2,cis-proline
-93.4,162.1,cis-proline
-88.0,-9.9,cis-proline
-73.0,160.5,cis-proline
-78.4,-179.6,cis-proline
-72.9,-6.5,cis-proline
-76.1,152.9,cis-proline
-65.3,151.3,cis-proline
-82.4,149.3,cis-proline
-78.3,159.1,cis-proline
-83.0,-2.4,cis-proline
-73.5,144.3,cis-proline
-63.6,151.2,cis-proline
-73.0,159.8,cis-proline
-73.4,164.0,cis-proline
-90.1,-178.6,cis-proline
-60.7,147.5,cis-proline
-87.4,-4.2,cis-proline
-92.7,9.4,cis-proline
-102.6,-154.7,cis-proline
-99.3,1.6,cis-proline
-64.3,168.9,cis-proline
-77.9,-6.9,cis-proline
-95.6,13.3,cis-proline
-78.0,152.2,cis-proline
-72.5,-25.0,cis-proline
-92.1,13.8,cis-proline
-58.8,173.6,cis-proline
-76.9,167.5,cis-proline
-64.7,136.7,cis-proline
-70.9,149.7,cis-proline
-76.7,-173.9,cis-proline
-74.9,167.5,cis-proline
-91.4,11.7,cis-proline
-67.4,155.4,cis-proline
-85.4,2.2,cis-proline
-74.2,149.8,cis-proline
-66.5,168.4,cis-proline
-91.7,167.6,cis-proline
-66.7,162.5,cis-proline
-65.7,138.1,cis-proline
-75.2,134.3,cis-proline
-72.7,167.3,cis-proline
-101.9,21.3,cis-proline
-108.1,172.9,cis-proline
-80.3,151.8,cis-proline
-90.5,-7.4,cis-proline
-62.7,160.7,cis-proline
-90.7,20.6,cis-proline
-93.5,1.2,cis-proline
-70.9,147.8,cis-proline
-62.9,150.9,cis-proline
-75.4,169.0,cis-proline
-64.4,160.1,cis-proline
-81.8,156.8,cis-proline
-77.2,161.3,cis-proline
-74.2,148.7,cis-proline
-64.6,139.1,cis-proline
-72.0,159.3,cis-proline
-84.0,155.4,cis-proline
-84.7,157.1,cis-proline
-52.8,165.5,cis-proline
-77.1,156.3,cis-proline
-76.2,158.7,cis-proline
-69.2,146.8,cis-proline
-82.7,154.5,cis-proline
-89.3,168.2,cis-proline
-77.9,166.7,cis-proline
-74.7,146.8,cis-proline
-87.8,136.6,cis-proline
-76.5,153.2,cis-proline
-80.4,-5.7,cis-proline
-74.1,165.0,cis-proline
-66.4,141.8,cis-proline
-60.3,139.6,cis-proline
-81.9,171.1,cis-proline
-69.2,163.6,cis-proline
-79.5,155.5,cis-proline
-87.3,174.8,cis-proline
-71.1,165.4,cis-proline
-92.6,13.1,cis-proline
-51.8,130.4,cis-proline
-72.4,156.7,cis-proline
-98.7,0.1,cis-proline
-81.8,-176.0,cis-proline
-56.0,151.3,cis-proline
-100.5,6.2,cis-proline
-73.0,167.7,cis-proline
-71.0,150.4,cis-proline
-74.0,141.9,cis-proline
-91.4,171.3,cis-proline
-72.0,171.4,cis-proline
-75.8,151.7,cis-proline
-85.6,164.4,cis-proline
-95.8,-3.3,cis-proline
-80.8,166.4,cis-proline
-72.8,165.4,cis-proline
-87.7,2.5,cis-proline
-77.4,165.9,cis-proline
-69.0,138.5,cis-proline
-65.9,168.2,cis-proline
-74.3,136.3,cis-proline
-80.5,165.4,cis-proline
-77.7,154.8,cis-proline
-64.0,162.6,cis-proline
-87.2,11.1,cis-proline
-77.4,162.3,cis-proline
-71.5,162.1,cis-proline
-71.8,154.3,cis-proline
-85.7,-0.5,cis-proline
-62.0,142.9,cis-proline
-68.6,160.1,cis-proline
-79.5,146.1,cis-proline
-87.9,14.6,cis-proline
-76.0,159.6,cis-proline
-65.6,147.0,cis-proline
-87.3,-2.3,cis-proline
-67.7,149.9,cis-proline
-71.0,140.8,cis-proline
-85.8,0.2,cis-proline
-97.4,8.3,cis-proline
-75.2,162.1,cis-proline
-69.8,144.1,cis-proline
-71.8,148.8,cis-proline
-90.0,0.2,cis-proline
-65.7,144.0,cis-proline
-72.3,156.9,cis-proline
-71.8,160.7,cis-proline
-65.6,160.8,cis-proline
-83.2,-1.9,cis-proline
-86.2,169.6,cis-proline
-84.2,148.4,cis-proline
-91.6,22.3,cis-proline
-76.9,165.7,cis-proline
-62.9,158.6,cis-proline
-65.8,158.9,cis-proline
-87.1,-6.2,cis-proline
-83.4,166.9,cis-proline
-98.9,5.7,cis-proline
-71.0,162.4,cis-proline
-87.6,-23.5,cis-proline
-72.6,154.1,cis-proline
-75.2,158.1,cis-proline
-70.6,152.6,cis-proline
-65.4,149.9,cis-proline
-70.7,161.6,cis-proline
-73.9,-17.9,cis-proline
-71.7,130.9,cis-proline
-79.4,-16.1,cis-proline
-88.9,13.3,cis-proline
-80.7,158.3,cis-proline
-82.0,-16.7,cis-proline
-72.0,171.3,cis-proline
-65.9,144.0,cis-proline
-90.6,-4.4,cis-proline
-92.8,-3.1,cis-proline
-75.3,-9.9,cis-proline
-81.1,8.1,cis-proline
-89.6,-177.5,cis-proline
-84.5,157.6,cis-proline
-71.2,147.8,cis-proline
-58.3,134.1,cis-proline
-65.6,149.8,cis-proline
-95.2,-168.5,cis-proline
-82.1,154.9,cis-proline
-82.5,162.6,cis-proline
-90.1,-5.3,cis-proline
-57.4,154.3,cis-proline
-81.8,168.6,cis-proline
-76.7,153.4,cis-proline
-78.4,176.5,cis-proline
-94.3,7.3,cis-proline
-88.6,22.3,cis-proline
-73.9,157.7,cis-proline
-80.2,168.7,cis-proline
-83.1,164.8,cis-proline
-79.9,164.9,cis-proline
-67.0,140.9,cis-proline
-60.5,145.7,cis-proline
-84.7,168.2,cis-proline
-96.4,6.2,cis-proline
-72.0,160.6,cis-proline
-74.7,157.2,cis-proline
-81.5,173.8,cis-proline
-68.6,140.9,cis-proline
-63.6,140.9,cis-proline
-102.2,9.7,cis-proline
-89.6,8.0,cis-proline
-101.8,168.5,cis-proline
-78.1,155.2,cis-proline
-68.7,159.9,cis-proline
-62.2,143.9,cis-proline
-95.4,10.3,cis-proline
-89.9,164.7,cis-proline
-77.1,158.3,cis-proline
-80.2,171.4,cis-proline
-73.0,143.0,cis-proline
-60.0,156.1,cis-proline
-86.4,166.6,cis-proline
-59.8,160.0,cis-proline
-79.2,-19.9,cis-proline
-84.5,-10.5,cis-proline
-65.2,148.8,cis-proline
-90.4,5.0,cis-proline
-76.0,157.4,cis-proline
-69.0,143.3,cis-proline
-83.8,163.9,cis-proline
-88.4,141.6,cis-proline
-76.1,-20.9,cis-proline
-82.4,157.0,cis-proline
-66.2,135.6,cis-proline
-65.4,149.7,cis-proline
-76.6,161.7,cis-proline
-93.6,175.7,cis-proline
-103.3,160.6,cis-proline
-80.2,173.1,cis-proline
-87.6,166.4,cis-proline
-82.4,20.3,cis-proline
-56.6,142.5,cis-proline
-78.0,144.7,cis-proline
-60.9,144.4,cis-proline
-78.9,158.2,cis-proline
-96.6,-2.5,cis-proline
-52.9,134.4,cis-proline
-91.5,-175.3,cis-proline
-90.6,3.9,cis-proline
-62.3,138.7,cis-proline
-74.7,157.1,cis-proline
-70.0,158.2,cis-proline
-72.6,155.4,cis-proline
-86.1,5.5,cis-proline
-80.1,171.6,cis-proline
-71.8,155.3,cis-proline
-70.3,137.5,cis-proline
-54.6,146.1,cis-proline
-72.4,134.9,cis-proline
-68.0,166.6,cis-proline
-77.2,168.1,cis-proline
-63.9,147.4,cis-proline
-73.3,157.6,cis-proline
-72.8,171.8,cis-proline
-81.9,16.8,cis-proline
-74.4,166.0,cis-proline
-96.6,17.7,cis-proline
-65.4,156.7,cis-proline
-72.6,165.5,cis-proline
-74.3,140.1,cis-proline
-82.0,-176.9,cis-proline
-98.6,-15.4,cis-proline
-84.3,-177.6,cis-proline
-84.0,-3.6,cis-proline
-92.0,-12.8,cis-proline
-66.6,157.8,cis-proline
-94.3,3.8,cis-proline
-94.4,5.4,cis-proline
-54.5,157.4,cis-proline
-74.6,157.7,cis-proline
-82.6,-8.8,cis-proline
-95.1,-2.2,cis-proline
-90.7,169.5,cis-proline
-85.0,150.6,cis-proline
-81.7,163.2,cis-proline
-75.6,153.0,cis-proline
-81.4,-35.3,cis-proline
-73.8,157.7,cis-proline
-72.1,162.4,cis-proline
-94.3,-2.1,cis-proline
-58.2,163.1,cis-proline
-72.8,149.5,cis-proline
-70.4,163.1,cis-proline
-72.8,148.7,cis-proline
-79.2,147.0,cis-proline
-70.5,124.8,cis-proline
-93.8,-2.6,cis-proline
-84.1,153.3,cis-proline
-96.6,168.9,cis-proline
-61.3,133.9,cis-proline
-57.7,156.0,cis-proline
-99.3,8.9,cis-proline
-96.9,176.9,cis-proline
-86.8,3.2,cis-proline
-67.5,158.9,cis-proline
-64.2,143.3,cis-proline
-67.4,143.4,cis-proline
-82.6,148.8,cis-proline
-76.7,149.2,cis-proline
-100.3,17.6,cis-proline
-84.0,14.0,cis-proline
-75.4,163.7,cis-proline
-69.3,152.4,cis-proline
-69.9,166.7,cis-proline
-70.0,157.2,cis-proline
-79.4,166.5,cis-proline
-88.5,2.8,cis-proline
-84.0,177.8,cis-proline
-66.8,148.5,cis-proline
-73.3,150.5,cis-proline
-62.3,157.9,cis-proline
-77.7,170.3,cis-proline
-72.8,165.7,cis-proline
-95.4,16.1,cis-proline
-74.3,166.5,cis-proline
-77.7,149.9,cis-proline
-44.7,142.4,cis-proline
-54.3,149.7,cis-proline
-80.4,153.7,cis-proline
-73.8,150.0,cis-proline
-81.1,145.1,cis-proline
-74.7,168.6,cis-proline
-78.5,163.3,cis-proline
-90.2,151.1,cis-proline
-89.8,-12.7,cis-proline
-84.1,145.3,cis-proline
-88.2,152.5,cis-proline
-66.1,177.0,cis-proline
-88.5,-6.0,cis-proline
-64.5,142.7,cis-proline
-73.7,143.8,cis-proline
-68.1,154.8,cis-proline
-77.0,166.5,cis-proline
-79.9,162.8,cis-proline
-94.8,2.9,cis-proline
-87.5,174.8,cis-proline
-82.6,152.8,cis-proline
-89.3,-4.2,cis-proline
-73.9,-174.9,cis-proline
-87.0,9.8,cis-proline
-80.2,164.8,cis-proline
-59.3,151.1,cis-proline
-81.4,168.6,cis-proline
-71.1,167.2,cis-proline
-85.1,4.3,cis-proline
-59.7,151.5,cis-proline
-98.9,18.7,cis-proline
-70.8,162.6,cis-proline
-80.2,165.5,cis-proline
-96.9,-19.1,cis-proline
-95.0,177.5,cis-proline
-88.1,0.3,cis-proline
-73.8,157.3,cis-proline
-65.2,156.1,cis-proline
-68.9,162.6,cis-proline
-78.9,174.0,cis-proline
-75.2,160.0,cis-proline
-70.1,154.4,cis-proline
-82.2,156.1,cis-proline
-64.9,141.8,cis-proline
-87.0,10.9,cis-proline
-71.8,151.9,cis-proline
-82.9,148.6,cis-proline
-71.4,151.2,cis-proline
-73.8,137.3,cis-proline
-82.5,1.8,cis-proline
-62.0,143.6,cis-proline
-64.3,138.7,cis-proline
-81.0,-10.6,cis-proline
-57.8,153.6,cis-proline
-64.4,140.6,cis-proline
-86.5,156.5,cis-proline
-67.3,150.6,cis-proline
-63.6,146.1,cis-proline
-86.7,-1.8,cis-proline
-77.8,155.7,cis-proline
-87.2,168.6,cis-proline
-77.9,-19.0,cis-proline
-77.2,168.1,cis-proline
-65.8,139.0,cis-proline
-109.8,28.3,cis-proline
-55.1,145.7,cis-proline
-74.8,154.8,cis-proline
-93.0,-3.2,cis-proline
-82.1,178.2,cis-proline
-84.0,-3.9,cis-proline
-80.3,156.4,cis-proline
-82.7,168.2,cis-proline
-60.8,154.0,cis-proline
-88.9,9.6,cis-proline
-68.3,157.4,cis-proline
-68.6,146.3,cis-proline
-61.2,167.1,cis-proline
-73.3,156.4,cis-proline
-90.2,13.4,cis-proline
-79.4,167.9,cis-proline
-79.5,172.3,cis-proline
-97.8,17.3,cis-proline
-78.8,173.2,cis-proline
-78.4,159.0,cis-proline
-80.3,170.4,cis-proline
-57.4,143.7,cis-proline
-53.9,158.4,cis-proline
-81.3,158.3,cis-proline
-73.5,142.6,cis-proline
-78.7,-7.7,cis-proline
-66.7,152.9,cis-proline
-58.6,143.3,cis-proline
-75.0,164.2,cis-proline
-77.4,173.0,cis-proline
-64.0,154.1,cis-proline
-94.2,177.8,cis-proline
-72.9,147.2,cis-proline
-76.3,151.0,cis-proline
-83.2,-5.6,cis-proline
-52.2,147.2,cis-proline
-70.6,172.2,cis-proline
-71.1,148.7,cis-proline
-68.5,151.6,cis-proline
-70.3,153.4,cis-proline
-92.5,2.7,cis-proline
-82.7,168.4,cis-proline
-86.1,176.9,cis-proline
-73.8,164.9,cis-proline
-76.2,170.3,cis-proline
-76.1,-17.6,cis-proline
-79.4,165.9,cis-proline
-77.4,169.3,cis-proline
-76.0,166.6,cis-proline
-68.9,141.0,cis-proline
-66.4,147.7,cis-proline
-76.9,149.5,cis-proline
-71.3,-177.0,cis-proline
-63.3,151.4,cis-proline
-67.5,145.8,cis-proline
-81.0,143.5,cis-proline
-90.1,148.5,cis-proline
-79.5,149.5,cis-proline
-86.3,0.9,cis-proline
-76.1,156.9,cis-proline
-78.3,165.2,cis-proline
-72.1,161.5,cis-proline
-80.2,173.1,cis-proline
-71.2,161.2,cis-proline
-74.2,149.7,cis-proline
-75.9,-1.7,cis-proline
-84.5,150.6,cis-proline
-85.5,145.6,cis-proline
-72.3,152.0,cis-proline
-63.4,139.9,cis-proline
-87.8,1.6,cis-proline
-73.1,169.6,cis-proline
-60.9,157.3,cis-proline
-67.9,166.2,cis-proline
-79.3,-19.4,cis-proline
-75.1,154.7,cis-proline
-81.8,168.8,cis-proline
-75.0,-178.7,cis-proline
-59.0,138.4,cis-proline
-80.5,164.0,cis-proline
-91.2,-6.6,cis-proline
-76.6,174.9,cis-proline
-80.3,155.8,cis-proline
-81.6,157.6,cis-proline
-70.1,142.4,cis-proline
-97.9,15.1,cis-proline
-76.0,155.5,cis-proline
-77.8,161.8,cis-proline
-73.9,141.2,cis-proline
-81.7,157.8,cis-proline
-85.8,174.4,cis-proline
-62.1,149.6,cis-proline
-70.7,156.2,cis-proline
-73.9,-25.6,cis-proline
-79.1,-177.2,cis-proline
-96.7,-8.0,cis-proline
-83.5,158.1,cis-proline
-80.0,156.0,cis-proline
-70.8,157.0,cis-proline
-84.1,161.2,cis-proline
-72.1,158.8,cis-proline
-75.8,161.8,cis-proline
-74.9,162.8,cis-proline
-77.5,150.6,cis-proline
-68.9,170.5,cis-proline
-92.3,-6.2,cis-proline
-69.1,138.7,cis-proline
-106.4,32.1,cis-proline
-61.4,145.7,cis-proline
-75.0,150.8,cis-proline
-66.7,156.5,cis-proline
-84.5,174.0,cis-proline
-86.2,156.3,cis-proline
-82.2,151.2,cis-proline
-86.2,147.4,cis-proline
-74.3,156.8,cis-proline
-83.2,159.2,cis-proline
-79.0,-1.1,cis-proline
-77.7,-4.4,cis-proline
-62.4,162.1,cis-proline
-88.5,1.7,cis-proline
-79.0,166.7,cis-proline
-73.9,165.7,cis-proline
-82.9,0.4,cis-proline
-66.9,162.3,cis-proline
-67.9,145.3,cis-proline
-89.1,161.0,cis-proline
-95.6,-4.9,cis-proline
-58.2,167.2,cis-proline
-51.0,148.6,cis-proline
-70.8,159.2,cis-proline
-81.5,153.3,cis-proline
-72.1,135.8,cis-proline
-63.3,169.6,cis-proline
-95.8,171.3,cis-proline
-87.6,168.6,cis-proline
-87.9,179.3,cis-proline
-80.7,154.6,cis-proline
-68.0,135.9,cis-proline
-96.8,-2.6,cis-proline
-70.8,145.8,cis-proline
-64.9,151.5,cis-proline
-49.7,144.3,cis-proline
-91.3,161.5,cis-proline
-70.0,165.4,cis-proline
-80.4,-19.8,cis-proline
-75.4,159.0,cis-proline
-76.9,138.1,cis-proline
-77.6,159.2,cis-proline
-59.1,140.1,cis-proline
-83.3,-169.3,cis-proline
-76.6,162.5,cis-proline
-85.6,171.2,cis-proline
-85.5,-7.4,cis-proline
-93.7,5.9,cis-proline
-66.1,165.2,cis-proline
-75.0,148.2,cis-proline
-92.9,160.7,cis-proline
-73.8,149.3,cis-proline
-76.1,176.9,cis-proline
-62.1,155.5,cis-proline
-80.9,161.6,cis-proline
-79.8,148.6,cis-proline
-70.7,158.2,cis-proline
-66.4,159.6,cis-proline
-61.6,153.4,cis-proline
-83.2,166.5,cis-proline
-82.2,150.8,cis-proline
-89.4,12.2,cis-proline
-67.3,162.5,cis-proline
-73.1,159.5,cis-proline
-73.3,157.2,cis-proline
-66.0,160.6,cis-proline
-66.6,163.1,cis-proline
-73.3,168.7,cis-proline
-82.2,156.9,cis-proline
-73.0,2.7,cis-proline
-92.1,-1.4,cis-proline
-69.8,146.5,cis-proline
-70.6,169.0,cis-proline
-79.4,162.7,cis-proline
-86.2,-3.7,cis-proline
-72.1,145.8,cis-proline
-77.2,152.8,cis-proline
-73.9,155.5,cis-proline
-67.9,158.6,cis-proline
-73.9,169.3,cis-proline
-85.2,11.7,cis-proline
-91.4,5.0,cis-proline
-68.5,156.1,cis-proline
-83.4,155.7,cis-proline
-69.4,149.3,cis-proline
-91.8,-2.4,cis-proline
-73.5,-179.3,cis-proline
-62.0,154.4,cis-proline
-88.8,160.2,cis-proline
-79.9,156.5,cis-proline
-80.0,151.5,cis-proline
-91.1,-5.0,cis-proline
-57.9,135.1,cis-proline
-72.8,161.2,cis-proline
-67.5,143.8,cis-proline
-77.7,158.6,cis-proline
-86.4,166.2,cis-proline
-78.7,162.0,cis-proline
-67.8,147.1,cis-proline
-68.5,165.4,cis-proline
-92.5,17.6,cis-proline
-83.0,155.6,cis-proline
-52.4,138.4,cis-proline
-67.9,158.0,cis-proline
-72.8,162.1,cis-proline
-78.0,166.3,cis-proline
-72.4,160.5,cis-proline
-76.9,-0.9,cis-proline
-76.6,141.7,cis-proline
-74.5,158.1,cis-proline
-76.4,154.3,cis-proline
-81.9,165.0,cis-proline
-76.6,160.2,cis-proline
-72.2,152.5,cis-proline
-67.4,155.5,cis-proline
-95.3,4.1,cis-proline
-78.7,159.2,cis-proline
-79.6,-6.5,cis-proline
-65.7,165.5,cis-proline
-67.1,152.3,cis-proline
-79.7,172.2,cis-proline
-81.5,-0.8,cis-proline
-82.0,154.6,cis-proline
-75.7,160.7,cis-proline
-62.7,150.6,cis-proline
-55.7,140.5,cis-proline
-78.6,168.3,cis-proline
-89.5,-4.5,cis-proline
-69.4,171.9,cis-proline
-84.5,-179.8,cis-proline
-60.2,160.4,cis-proline
-90.3,18.2,cis-proline
-87.1,-18.9,cis-proline
-56.5,145.9,cis-proline
-81.1,157.2,cis-proline
-69.6,154.2,cis-proline
-79.3,-7.0,cis-proline
-81.5,156.2,cis-proline
-73.9,-178.2,cis-proline
-87.9,17.2,cis-proline
-77.8,153.0,cis-proline
-88.2,-0.9,cis-proline
-75.5,166.0,cis-proline
-83.2,164.5,cis-proline
-86.0,155.1,cis-proline
-82.6,-176.6,cis-proline
-65.5,153.0,cis-proline
-75.6,160.3,cis-proline
-75.7,166.4,cis-proline
-62.1,163.8,cis-proline
-67.7,152.5,cis-proline
-68.7,146.7,cis-proline
-75.7,163.4,cis-proline
-83.6,159.4,cis-proline
-81.6,-14.3,cis-proline
-73.5,160.8,cis-proline
-71.4,154.1,cis-proline
-71.0,138.8,cis-proline
-77.0,-2.6,cis-proline
-60.4,138.9,cis-proline
-76.3,171.6,cis-proline
-94.4,-11.0,cis-proline
-73.5,168.2,cis-proline
-76.7,162.2,cis-proline
-80.3,173.1,cis-proline
-51.8,153.9,cis-proline
-75.2,159.9,cis-proline
-78.1,168.6,cis-proline
-79.8,149.2,cis-proline
-89.6,156.1,cis-proline
-60.9,137.3,cis-proline
-92.9,12.9,cis-proline
-66.3,131.3,cis-proline
-88.1,-5.2,cis-proline
-84.2,-27.0,cis-proline
-71.9,164.9,cis-proline
-78.8,157.9,cis-proline
